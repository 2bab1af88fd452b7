// Searches an archive. Each match is written as it's found, and only the gaps are kept for the end.
import io
import ./archive { Item }
import ./conditions { Conditions }
import ./findings { Findings, Gap, Reason }
import ./output { Format }
import ./problem { Problem }
import ./session { Session }
import ./session_file { Lines, ReadFailure }

pub fn write_results(
  items: [Item],
  conditions: Conditions,
  format: Format,
  add: fn([u8]) fails io.Error,
) -> Findings {
  // A search is complete only if it tried every item, and each was a session that was sound to its
  // end.
  claim if succeeds and result.is_complete() {
    result.files == items.size
      and search_item.calls.size == items.size
      and every item in items { search_item(item) returned none }
  }

  var found = Findings {}
  add(format.search_opening())
  for item in items {
    if item.kind is not :unreadable_folder { found.files += 1 }
    missed = search_item(item, conditions, format, edit found, add) catch ReadFailure(_) {
      :unreadable
    }

    if missed is some(reason) { found.gaps.push(Gap { path: item.name, reason }) }
  }

  add(format.search_closing(found))
  found
}

// Returns why the item wasn't searched to its end, if it wasn't.
fn search_item(
  item: Item,
  conditions: Conditions,
  format: Format,
  edit found: Findings,
  add: fn([u8]) fails io.Error,
) -> Reason? {
  claim if succeeds and result is none {
    Lines.open(item.path) returned _
      and last session_file.read_forms returned ending
      and ending.damage is none
  }

  // No matching form is lost between the replay and its format.
  claim if succeeds {
    after Session.read_line(_, _) returned some(made) {
      not conditions.are_met_by(made) or Format.found_form(submitted: made) called
    }
  }

  if item.kind is :unreadable_file | :unreadable_folder { return :unreadable }

  var lines = Lines.open(item.path)
  header = session_file.read_header(edit lines) catch Problem(_) { return :not_a_session }
  earlier_matches = found.matches
  ending = session_file.read_forms(edit lines, header, submitted => {
    // Each form is given once if it matches, and otherwise not at all.
    claim if succeeds {
      Format.found_form.calls.size == if conditions.are_met_by(submitted) { 1 } else { 0 }
    }

    claim before Format.found_form(_, given, _, _) {
      given == submitted and conditions.are_met_by(given)
    }

    found.forms += 1
    if not conditions.are_met_by(submitted) { return }

    if found.matches == earlier_matches { add(format.found_session(item.name, header)) }
    add(format.found_form(submitted, item.name, found.files))
    found.matches += 1
    if submitted.is_flagged() { found.flagged += 1 }
  })

  :damaged(try ending.damage)
}
