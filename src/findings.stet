// What a search found, and what it couldn't look at.
import ./ending { Damage }

pub type Reason = damaged(Damage) | not_a_session | unreadable

// A file or a folder that wasn't fully searched.
pub data Gap { path: Text, reason: Reason }

// `flagged` counts only the forms that matched.
pub data Findings {
  files: Int = 0,
  forms: Int = 0,
  matches: Int = 0,
  flagged: Int = 0,
  gaps: List<Gap> = [],
}

pub fn Findings.is_complete(self) -> Bool { @gaps.is_empty() }
