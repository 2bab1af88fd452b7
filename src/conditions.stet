// Decides which forms a search gives. A condition sees only the Form, which has no hidden text.
import cli { AnyText }
import time { Date }
import ./form { Form, ListedField }

pub type Terms = List<AnyText> where it.all(term => not term.text().is_empty()), "can't be empty"

pub data Conditions {
  text: Terms = [],       // T is in a field's value or a flag's text
  entered: Terms = [],    // T is in a value that was entered on the form
  from: Date? = none,     // sent on or after this UTC day, or has no time
  to: Date? = none,       // sent on or before this UTC day, or has no time
  flagged: Bool = false,  // the form is flagged
} where not (from is some(first) and to is some(last) and first > last), "--from is later than --to"

pub Conditions is cli.Cli {
  text as "--text T", entered as "--entered T", from as "--from DAY", to as "--to DAY"
}

pub fn Conditions.are_met_by(self, submitted: Form) -> Bool {
  @allows_time(submitted.time)
    and (not @flagged or submitted.is_flagged())
    and @text.all(term => submitted.fields.any(field => has_text(field, term)))
    and @entered.all(term => submitted.fields.any(field => has_entered(field, term)))
}

fn Conditions.allows_time(self, sent: time.Timestamp?) -> Bool {
  known = sent else return true
  day = time.date(known.moment())
  (@from else day) <= day <= (@to else day)
}

fn has_text(field: ListedField, term: AnyText) -> Bool {
  occurs_in(term, field.displayed)
    or has_entered(field, term)
    or occurs_in(term, field.submitted)
    or field.flags.any(flag => occurs_in(term, flag.text))
}

fn has_entered(field: ListedField, term: AnyText) -> Bool {
  field.entered is some(value) and occurs_in(term, value)
}

fn occurs_in(term: AnyText, value: Str) -> Bool {
  value.lower_ascii().contains(term.text().lower_ascii())
}
