part of csv_rows

// A strict reader of one row, after RFC 4180. It has `ended` only if its last byte ended the row.
spec type Place = cell_start | unquoted | quoted | after_quote | ended | malformed
spec data Reader { cells: List<List<u8>>, cell: List<u8>, place: Place }

spec fn read_byte(reader: Reader, byte: u8) -> Reader {
  longer = reader.cell + [byte]
  finished = reader.cells + [reader.cell]
  match (reader.place, byte) {
    (:ended | :malformed, _) => Reader { ..reader, place: :malformed }
    (:cell_start, '"') => Reader { ..reader, place: :quoted }
    (:quoted, '"') => Reader { ..reader, place: :after_quote }
    (:quoted, _) | (:after_quote, '"') => Reader { ..reader, cell: longer, place: :quoted }
    (_, ',') => at_cell_start(finished)
    (_, '\n') => Reader { cells: finished, cell: [], place: :ended }
    (:after_quote, _) | (_, '"' | '\r') => Reader { ..reader, place: :malformed }
    else => Reader { ..reader, cell: longer, place: :unquoted }
  }
}

spec fn at_cell_start(cells: List<List<u8>>) -> Reader {
  Reader { cells, cell: [], place: :cell_start }
}

spec fn read_bytes(reader: Reader, bytes: [u8]) -> Reader {
  last = bytes.last() else return reader
  read_byte(read_bytes(reader, bytes[..bytes.size - 1]), last)
}

spec fn read_row(line: [u8]) -> Reader { read_bytes(at_cell_start([]), line) }

spec fn has_read(reader: Reader, cells: List<List<u8>>, cell: [u8]) -> Bool {
  reader.cells == cells
    and reader.cell == cell
    and reader.place is :cell_start | :unquoted | :after_quote
}

spec fn is_plain(cell: [u8]) -> Bool {
  every byte in cell { byte is not ',' | '"' | '\r' | '\n' }
}

spec fn escaped(cell: [u8]) -> List<u8> {
  if is_plain(cell) { cell } else { "\"" + cell.replace("\"", "\"\"") + "\"" }
}

proof fn reads_in_turn(reader: Reader, first: [u8], second: [u8]) {
  claim read_bytes(reader, first + second) == read_bytes(read_bytes(reader, first), second)

  if second.size > 0 { reads_in_turn(reader, first, second[..second.size - 1]) }
}

proof fn reads_plain(cells: List<List<u8>>, cell: [u8]) {
  require is_plain(cell)
  claim read_bytes(at_cell_start(cells), cell)
    == Reader { cells, cell, place: if cell.size == 0 { :cell_start } else { :unquoted } }

  if cell.size > 0 { reads_plain(cells, cell[..cell.size - 1]) }
}

proof fn reads_up_to_quote(reader: Reader, text: [u8]) {
  require reader.place is :quoted, not text.has('"')
  claim read_bytes(reader, text) == Reader { ..reader, cell: reader.cell + text }

  if text.size > 0 { reads_up_to_quote(reader, text[..text.size - 1]) }
}

proof fn reads_doubled_quotes(reader: Reader, text: [u8]) {
  require reader.place is :quoted
  decreases text.size
  claim read_bytes(reader, text.replace("\"", "\"\""))
    == Reader { ..reader, cell: reader.cell + text }

  if text.find_bytes("\"") is some(at) {
    rest = text[at + 1..]
    next = Reader { ..reader, cell: reader.cell + text[..at] + "\"" }
    prove read_bytes(reader, text[..at] + "\"\"") == next
    reads_in_turn(reader, text[..at] + "\"\"", rest.replace("\"", "\"\""))
    reads_doubled_quotes(next, rest)
  } else {
    reads_up_to_quote(reader, text)
  }
}

proof fn reads_cell(cells: List<List<u8>>, cell: [u8]) {
  claim has_read(read_bytes(at_cell_start(cells), escaped(cell)), cells, cell)

  if is_plain(cell) {
    reads_plain(cells, cell)
  } else {
    reads_in_turn(at_cell_start(cells), "\"", cell.replace("\"", "\"\""))
    reads_doubled_quotes(Reader { cells, cell: [], place: :quoted }, cell)
  }
}

proof fn reads_cells(cells: [[u8]], written: [[u8]]) {
  require written.size == cells.size > 0
  require every index, cell in cells { written[index] == escaped(cell) }
  claim has_read(read_row(written.join(",")), cells[..cells.size - 1], cells[cells.size - 1])

  last = cells.size - 1
  reads_cell(cells[..last], cells[last])
  if last > 0 {
    reads_cells(cells[..last], written[..last])
    reads_in_turn(at_cell_start([]), written[..last].join(",") + ",", written[last])
  }
}
