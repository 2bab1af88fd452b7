// Decides which forms a search gives. A condition sees only the Form, which has no hidden text.
import cli { AnyText }
import time { Date }
import ./form { Form, ListedField }

pub type Terms = List<AnyText> where it.all(term => not term.text().is_empty()), "can't be empty"

pub data Conditions {
  text: Terms = [],       // T is in a field's value or a flag's text
  entered: Terms = [],    // T is in a value that was entered on the form
  from: Date? = none,     // sent on or after this UTC day, or has no time
  to: Date? = none,       // sent on or before this UTC day, or has no time
  flagged: Bool = false,  // the form is flagged
} where not (from is some(first) and to is some(last) and first > last), "--from is later than --to"

pub Conditions is cli.Cli {
  text as "--text T", entered as "--entered T", from as "--from DAY", to as "--to DAY"
}

spec fn folded(text: Str) -> [u8] {
  text.bytes.map(byte => if 'A' <= byte <= 'Z' { u8(byte + 32) } else { byte })
}

spec fn is_within(term: AnyText, value: Str) -> Bool { folded(value).contains(folded(term.text())) }

spec fn is_entered_in(term: AnyText, field: ListedField) -> Bool {
  field.entered is some(value) and is_within(term, value)
}

// The day's first second in UTC, counted from 1970.
spec fn midnight(day: Date) -> Int { day.day_number() * 86_400 }

pub fn Conditions.are_met_by(self, submitted: Form) -> Bool {
  claim result
    == ((every term in @text {
      any field in submitted.fields {
        is_within(term, field.displayed)
          or is_entered_in(term, field)
          or is_within(term, field.submitted)
          or any flag in field.flags { is_within(term, flag.text) }
      }
    })
      and (every term in @entered {
        any field in submitted.fields { is_entered_in(term, field) }
      })
      and (if submitted.time is some(sent) and @from is some(day) {
        sent.to_parts().0 >= midnight(day)
      })
      and (if submitted.time is some(sent) and @to is some(day) {
        sent.to_parts().0 < midnight(day) + 86_400
      })
      and (if @flagged { submitted.is_flagged() }))

  @allows_time(submitted.time)
    and (not @flagged or submitted.is_flagged())
    and @text.all(term => submitted.fields.any(field => has_text(field, term)))
    and @entered.all(term => submitted.fields.any(field => has_entered(field, term)))
}

fn Conditions.allows_time(self, sent: time.Timestamp?) -> Bool {
  known = sent else return true
  day = time.date(known.moment())
  (@from else day) <= day <= (@to else day)
}

fn has_text(field: ListedField, term: AnyText) -> Bool {
  occurs_in(term, field.displayed)
    or has_entered(field, term)
    or occurs_in(term, field.submitted)
    or field.flags.any(flag => occurs_in(term, flag.text))
}

fn has_entered(field: ListedField, term: AnyText) -> Bool {
  field.entered is some(value) and occurs_in(term, value)
}

fn occurs_in(term: AnyText, value: Str) -> Bool {
  value.lower_ascii().contains(term.text().lower_ascii())
}
