// Proves that a session's forms tell nothing of hidden text, but whether a reply had an irregular
// entry. Nothing here is ever run.
part of session

// On this screen, the records are the same but for what they put in hidden fields. The host may
// paint those with any orders, and the replies may send them any entries that raise the same flags.
spec fn differ_only_in_secrets(before: Screen, first: Record, second: Record) -> Bool {
  match (first, second) {
    (:host(one), :host(other)) =>
      buffer.differ_only_in_secrets(before.all_written(one), before.all_written(other))
    (:terminal(one), :terminal(other)) => {
      one.key == other.key
        and one.time == other.time
        and screen.differ_only_in_secrets(before, one.entries, other.entries)
    }
    else => false
  }
}

// Replays two sessions side by side. The count of flagged forms decides the exit code.
pub fn secrets_change_no_session(
  layout: Layout,
  first: [Record],
  second: [Record],
) -> ProofOnly<Bool> {
  require first.size == second.size
  claim result

  var one = Session.new(layout), other = Session.new(layout)
  var are_forms_same = true
  spec var are_alike = true
  for index, record in first {
    invariant if are_alike { are_forms_same and one == other }

    spec are_alike = are_alike and differ_only_in_secrets(one.screen, record, second[index])
    if not replay_both(edit one, edit other, record, second[index]) { are_forms_same = false }
  }

  proof_only(
    if are_alike {
      are_forms_same
        and one.form_count == other.form_count
        and one.flagged_count == other.flagged_count
    }
  )
}

// Returns whether the records made the same form, or none.
fn replay_both(edit one: Session, edit other: Session, first: Record, second: Record) -> Bool {
  claim if old one == old other and differ_only_in_secrets(old one.screen, first, second) {
    result and one == other
  }

  spec before = one.screen
  spec are_alike = one == other and differ_only_in_secrets(before, first, second)
  is_same = one.replay(first) == other.replay(second)
  prove if are_alike and first is :host(_) { one.screen == other.screen } by {
    if first is :host(write) and second is :host(twin) {
      buffer.secrets_change_no_fields(
        before.all_written(write),
        before.all_written(twin),
        one.screen.fields,
        other.screen.fields,
      )
    }
  }

  prove if are_alike and first is :terminal(_) { is_same and one == other } by {
    if first is :terminal(reply) and second is :terminal(twin) {
      screen.secrets_change_no_submission(before, reply.entries, twin.entries, one.form_count)
    }
  }

  is_same
}
