// Holds the findings until the exports have ended. Every subscriber may have some, so they're kept
// on disk, in a file with no name that the kernel frees however the program ends.
import codec
import io
import json { Json }
import ./findings { Correction, Finding }

const write_size = 1 << 16

data Record is Json { finding: Finding }

pub unique type Spool { pub readonly removals: Size = 0, file: io.File, unwritten: Text = "" }

pub fn Spool.create(folder: io.Folder) -> Spool {
  name = "tmp-{codec.hex(Random.bytes(16))}"
  file = folder.create_new(name, replacing: none, mode: 0o600)
  folder.remove(name, durable: false)
  Spool { file }
}

pub fn Spool.add(edit self, take finding: Finding) {
  spec is_stop = (old finding) is :correction(Correction { action: :stop, .. })
  claim @removals == old @removals + if is_stop { 1 } else { 0 }

  if finding is :correction(correction) and correction.action == :stop { @removals += 1 }
  @unwritten.add(json.encode(Record { finding }))
  @unwritten.push('\n')
  if @unwritten.size >= write_size {
    @file.add(@unwritten)
    @unwritten.clear()
  }
}

// Visits the findings in the order that they were added.
pub fn Spool.each<E>(self, visit: fn(Finding) fails E) {
  @file.each_line(line => visit(decode(line)))
  for line in @unwritten.lines() { visit(decode(line)) }
}

fn decode(line: [u8]) -> Finding {
  record = json.decode<Record>(line) catch _ { panic("only `add` writes to the spool") }
  record.finding
}
