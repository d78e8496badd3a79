fn row(subscriber: Int) -> Text { "{subscriber},daily,2027-01-01,2027-01-31\n" }

// Reads an access export that arrives in chunks of this size, and returns its subscriber numbers.
fn read_all(bytes: [u8], chunk_size: Size = 1000) -> List<u64> {
  var export = Export.new(:access), chunks = bytes.chunks(chunk_size), numbers = List<u64>()
  while export.next_row(() => copy chunks.next()) is some(found) { numbers.push(found.subscriber) }
  numbers
}

test "a clean export is read however its bytes arrive" {
  expect read_all("{row(9)}{row(10)}{row(10)}END,3\n", each(1, 7, 1000)) == [9, 10, 10]
  expect read_all("END,0") == []
}

test "quotes, CR LF, blank lines and a byte-order mark are allowed" {
  expect read_all("\u{feff}\"4\",\"a, b\",2027-01-01,2027-01-31\r\n\r\nEND,1\r\n\r\n") == [4]
}

test "an export that's out of order or wrongly closed is refused" {
  expect read_all("{row(10)}{row(9)}END,2\n") fails BadExport {
    line: 2,
    flaw: :out_of_order(9, 10),
    ..,
  }

  expect read_all("") fails BadExport { flaw: :no_count, .. }
  expect read_all(row(1)) fails BadExport { flaw: :no_count, .. }
  expect read_all("{row(1)}END,2\n") fails BadExport { flaw: :wrong_count(2, 1), .. }
  expect read_all("{row(1)}END,0\n") fails BadExport { flaw: :wrong_count(0, 1), .. }
  expect read_all(each("END", "END,", "END,-0", "END,0,0")) fails BadExport { flaw: :bad_count, .. }
  expect read_all("END,0\n{row(1)}") fails BadExport { flaw: :after_count, .. }
  expect read_all("END,0\nEND,0\n") fails BadExport { flaw: :after_count, .. }
  expect read_all("END,0\n\"") fails BadExport { flaw: :not_csv(:unclosed_quote), .. }
  expect read_all([0xff, '\n']) fails BadExport { flaw: :not_csv(:invalid_utf8), .. }
}

test "an export that's cut short at any byte is refused" {
  whole = "{row(1).repeat(11)}END,11"
  expect read_all(whole).size == 11
  for size in 0..whole.size { expect read_all(whole.bytes[..size]) fails BadExport { .. } }
}

test "a line that never ends is refused" {
  var export = Export.new(:access)
  expect export.next_row(() => List.filled(1 << 16, u8('1'))) fails BadExport {
    line: 1,
    flaw: :not_csv(:row_too_long),
    ..,
  }
}
