// Holds the findings until the exports have ended. Every subscriber may have some, so they're kept
// on disk, in a file with no name that the kernel frees however the program ends.
import bytes { Bytes }
import file_changes
import io
import streams
import ./findings { Finding }

const write_size = 1 << 16
const header_size = 8

data Record is Bytes { finding: Finding }

pub unique type Spool { pub readonly removals: Size = 0, file: io.File, unwritten: List<u8> = [] }

pub fn Spool.create(folder: Path) -> Spool { Spool { file: file_changes.create_unnamed(folder) } }

pub fn Spool.add(edit self, take finding: Finding) {
  if finding is :correction(correction) and correction.action == :stop { @removals += 1 }
  record = bytes.encode(Record { finding })
  @unwritten.put_le64(u64(record.size))
  @unwritten.extend(record)
  if @unwritten.size >= write_size {
    @file.add(@unwritten)
    @unwritten.clear()
  }
}

// Visits the findings in the order that they were added.
pub fn Spool.each<E>(self, visit: fn(Finding) fails E) {
  var buffer = streams.Buffer.new(), at: Size = 0
  while @file.next_at(edit at) is some(chunk) {
    buffer.push(chunk)
    while next_record(edit buffer) is some(record) { visit(record.finding) }
  }

  buffer.push(@unwritten)
  while next_record(edit buffer) is some(record) { visit(record.finding) }
}

// Returns none unless the buffer has a whole record.
fn next_record(edit buffer: streams.Buffer) -> Record? {
  size = Int(try buffer.buffered().le64(0))
  if buffer.size() - header_size < size { return none }
  buffer.skip(header_size)
  bytes.try_decode<Record>(buffer.read(size)) else panic("only `add` writes to the spool")
}
