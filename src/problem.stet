// The ways that a session file can be damaged. The messages are fixed, since a damaged line may
// hold a hidden field's text.
pub table Problem   | message: Literal {
  not_utf8          | "the line isn't UTF-8"
  unclosed_quote    | "a quotation mark isn't closed"
  control_character | "the quoted text has a control character"
  bad_header        | "expected `session ROWS COLUMNS`, for a screen of 1 to 16,384 positions"
  bad_record        | "expected `host write`, `host erase`, `reply KEY` or `end session`"
  bad_key           | "expected ENTER, CLEAR, PF1 to PF24 or PA1 to PA3"
  bad_time          | "expected a time such as 1998-03-02T09:14:00Z"
  bad_order         | "expected `at`, `field`, `repeat`, quoted text or `end`"
  bad_position      | "expected a row and a column that are on the screen"
  bad_attribute     | "expected `field input` or `field protected`"
  bad_repeat        | "expected `repeat`, at most one quoted character, and `until ROW COLUMN`"
  bad_entry         | "expected `at ROW COLUMN` and quoted text, or `end`"
  unexpected_entry  | "CLEAR and the PA keys return no fields"
  extra_text        | "there's more on the line than expected"
  unfinished        | "the file ends before `end session`"
  after_end         | "there's more after `end session`"
}
