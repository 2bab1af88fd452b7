// How the reading of one session ended. findings.stet has the same for a search.
import ./problem { Problem }

pub data Damage { line: Int, problem: Problem }

pub Damage is Shown {
  fn text(self) -> LogLine { "line {@line}: {@problem.message}" }
}

// The counts are of the forms before any damage.
pub data Ending { forms: Int, flagged: Int, damage: Damage? }
