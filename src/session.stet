// Replays a session's records, and makes a form of each reply.
import ./form { Form }
import ./parser { Parser }
import ./problem { Problem }
import ./protocol { Layout, Reply, Write }
import ./screen { Screen }

pub type Session {
  layout: Layout,
  parser: Parser,
  screen: Screen,
  pub readonly form_count: Int = 0,
  pub readonly flagged_count: Int = 0,
}
  claim @screen.size == @layout.size()

pub fn Session.new(layout: Layout) -> Session {
  Session { layout, parser: Parser.new(layout), screen: Screen.new(layout.size()) }
}

// Takes each line after the header, and returns the form that it completes, if any. After a failure
// it's no longer known which fields are hidden, so read no further.
pub fn Session.read_line(edit self, line: [u8]) -> Form? {
  match try @parser.read_line(line) {
    :host(write) => {
      @screen.paint(write)
      none
    }
    :terminal(reply) => @submit(reply)
  }
}

pub fn Session.finish(self) { @parser.finish() }

fn Session.submit(edit self, reply: Reply) -> Form {
  @form_count += 1
  form = Form.new(@layout, @form_count, reply, @screen.submit(reply.entries, @form_count))
  if form.is_flagged() { @flagged_count += 1 }
  if reply.key is :clear { @screen.paint(Write { erases: true, orders: [] }) }
  form
}

pub data Damage { line: Int, problem: Problem }

pub Damage is Shown {
  fn text(self) -> LogLine { "line {@line}: {@problem.message}" }
}

// How a replay ended. Every output closes with this.
pub data Ending { forms: Int, flagged: Int, damage: Damage? }

pub fn Ending.summary(self) -> Text {
  counts = "{@forms.with_noun("form", "forms")}, {@flagged} flagged."
  damage = @damage else return "End of session: {counts}"
  "INCOMPLETE: the session is damaged at {damage}. Recovered before that: {counts}"
}
