import clock { FakeRandom }
import system { FakeDisk }
import ./findings { Comparison, Correction }
import ./rows { Row, Span }

with Fs, Disk, FileInfo, FileControl = FakeDisk.new(), Random = FakeRandom.new()

fn correction(subscriber: u64) -> Finding {
  row = Row { subscriber, plan: "daily".repeat(20), term: Span { first: 0, last: 9 } }
  compared = Comparison { subscriber, service: :access, billed: [], current: row }
  :correction(Correction {
    compared,
    action: if subscriber % 2 == 0 { :start } else { :stop },
    row,
  })
}

test "findings read back in order, again and again, whether or not they reached the file" {
  count = each(0, 2, 1000)
  added = List.filled_by(count, index => correction(u64(index)))
  var spool = Spool.create(io.Folder.open_to_edit("."))
  for finding in added { spool.add(finding) }
  expect spool.removals == count / 2
  expect (spool.file.size() > 0) == (count == 1000)

  for _ in 0..2 {
    var seen = List<Finding>()
    spool.each(finding => seen.push(finding))
    expect seen == added
  }
}

test "any finding reads back as it was" (added: List<Finding>) {
  var spool = Spool.create(io.Folder.open_to_edit(".")), seen = List<Finding>()
  for finding in added { spool.add(finding) }
  spool.each(finding => seen.push(finding))
  expect seen == added
}
