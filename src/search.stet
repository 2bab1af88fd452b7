// Searches an archive. Each match is written as it's found, and only the gaps are kept for the end.
import io
import ./archive { Item }
import ./findings { Findings, Gap, Reason }
import ./output { Format }
import ./problem { Problem }
import ./session_file { Lines, ReadFailure }

pub fn write_results(items: [Item], format: Format, add: fn([u8]) fails io.Error) -> Findings {
  var found = Findings {}
  add(format.search_opening())
  for item in items {
    if item.kind is not :unreadable_folder { found.files += 1 }
    missed: Reason? = match item.kind {
      :file | :stream => search_file(item, format, edit found, add) catch ReadFailure(_) {
        :unreadable
      }
      :unreadable_file | :unreadable_folder => :unreadable
    }

    if missed is some(reason) { found.gaps.push(Gap { path: item.name, reason }) }
  }

  add(format.search_closing(found))
  found
}

// Returns why the file wasn't searched to its end, if it wasn't.
fn search_file(
  item: Item,
  format: Format,
  edit found: Findings,
  add: fn([u8]) fails io.Error,
) -> Reason? {
  var lines = Lines.open(item.path)
  header = session_file.read_header(edit lines) catch Problem(_) { return :not_a_session }
  earlier_matches = found.matches
  ending = session_file.read_forms(edit lines, header, submitted => {
    found.forms += 1
    if found.matches == earlier_matches { add(format.found_session(item.name, header)) }
    add(format.found_form(submitted, found.files))
    found.matches += 1
    if submitted.is_flagged() { found.flagged += 1 }
  })

  :damaged(try ending.damage)
}
