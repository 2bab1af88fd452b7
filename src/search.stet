// Searches an archive. Each match is written as it's found, and only the gaps are kept for the end.
import io
import ./archive { Item }
import ./conditions { Conditions }
import ./findings { Findings, Gap, Reason }
import ./output { Format }
import ./problem { Problem }
import ./session_file { Lines, ReadFailure }

pub fn write_results(
  items: [Item],
  conditions: Conditions,
  format: Format,
  add: fn([u8]) fails io.Error,
) -> Findings {
  var found = Findings {}
  add(format.search_opening())
  for item in items {
    if item.kind is not :unreadable_folder { found.files += 1 }
    missed = search_item(item, conditions, format, edit found, add) catch ReadFailure(_) {
      :unreadable
    }

    if missed is some(reason) { found.gaps.push(Gap { path: item.name, reason }) }
  }

  add(format.search_closing(found))
  found
}

// Returns why the item wasn't searched to its end, if it wasn't.
fn search_item(
  item: Item,
  conditions: Conditions,
  format: Format,
  edit found: Findings,
  add: fn([u8]) fails io.Error,
) -> Reason? {
  if item.kind is :unreadable_file | :unreadable_folder { return :unreadable }

  var lines = Lines.open(item.path)
  header = session_file.read_header(edit lines) catch Problem(_) { return :not_a_session }
  earlier_matches = found.matches
  ending = session_file.read_forms(edit lines, header, submitted => {
    found.forms += 1
    if not conditions.are_met_by(submitted) { return }

    if found.matches == earlier_matches { add(format.found_session(item.name, header)) }
    add(format.found_form(submitted, found.files))
    found.matches += 1
    if submitted.is_flagged() { found.flagged += 1 }
  })

  :damaged(try ending.damage)
}
