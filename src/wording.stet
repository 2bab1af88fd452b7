// The words that the outputs share.
import ./form { Form, ListedField }

pub fn heading(submitted: Form) -> Text {
  sent = if submitted.time is some(moment) { " at {moment}" } else { "" }
  "Form {submitted.number}, sent with {submitted.key}{sent}"
}

// What a reader should know about a field, apart from its flags.
pub fn remarks_on(field: ListedField) -> List<Text> {
  var remarks = List<Text>()
  if field.wraps { remarks.push("wraps past the screen's end") }
  verb = if field.is_reworked { "the host reworked" } else { "showed" }
  for form in field.carried_from { remarks.push("{verb} the clerk's entry from form {form}") }

  if field.is_partly_withheld { remarks.push("some of what it displayed is withheld") }
  remarks
}

// The messages for the flags on hidden fields, which follow the field list.
pub fn unlisted_flags(submitted: Form) -> List<Text> {
  var messages = List<Text>()
  if submitted.wrote_unlisted_field {
    messages.push("the reply wrote into a protected field that can't be shown")
  }

  if submitted.has_unlisted_irregularity {
    messages.push("the reply had an irregular entry in a field that can't be shown")
  }

  messages
}
