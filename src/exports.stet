// Reads one export a row at a time, and checks that it's in order and complete.
import csv
import streams
import ./rows { Row, System }

pub type Flaw =
  | not_csv(csv.ErrorKind)
  | bad_row(rows.BadRow)
  | out_of_order(subscriber: u64, previous: u64)
  | no_count
  | bad_count
  | wrong_count(stated: u64, actual: u64)
  | after_count

Flaw is Shown {
  fn text(self) -> Text {
    match self {
      :not_csv(kind) => "{kind.message()}"
      :bad_row(why) => "{why.message}"
      :out_of_order(subscriber, previous) => "subscriber {subscriber} comes after {previous}"
      :no_count => "it ends without its closing count"
      :bad_count => "the closing line isn't END,COUNT"
      :wrong_count(stated, actual) => "the closing count is {stated}, but the rows number {actual}"
      :after_count => "it goes on after its closing count"
    }
  }
}

pub data BadExport { system: System, line: Size, flaw: Flaw }

BadExport is Shown {
  fn text(self) -> Text { "the {@system} export, line {@line}: {@flaw}" }
}

type Line = row(Row) | count(u64) | end_of_input

fn parse_line(system: System, cells: [Text]) -> Line {
  match cells {
    ["END", count] => :count(count.to_u64() else fail Flaw.bad_count)
    ["END", ..] => fail Flaw.bad_count
    else => :row(rows.parse(system, cells) catch why { fail Flaw.bad_row(why) })
  }
}

// How far an export has come.
pub type Progress {
  pub readonly rows: u64 = 0,
  pub readonly latest: u64 = 0,
  pub readonly closing_count: u64? = none,
}
  claim if @closing_count is some(count) { count == @rows }

fn Progress.accept(edit self, line: Line) {
  // An export is rows in order, then their count, and then nothing more.
  claim succeeds == match line {
    :row(row) => (old @closing_count) is none and row.subscriber >= old @latest
    :count(stated) => (old @closing_count) is none and stated == old @rows
    :end_of_input => (old @closing_count) is not none
  }

  claim if succeeds and line is :row(row) { @rows == old @rows + 1 and @latest == row.subscriber }
  claim if succeeds and line is :count(stated) { @closing_count == stated }
  claim @closing_count == old @closing_count or line is :count(_)

  match line {
    :end_of_input => if @closing_count is none { fail Flaw.no_count }
    :row(_) | :count(_) if @closing_count is not none => fail Flaw.after_count
    :row(row) => {
      if row.subscriber < @latest { fail Flaw.out_of_order(row.subscriber, @latest) }
      @latest = row.subscriber
      @rows += 1
    }
    :count(stated) => {
      if stated != @rows { fail Flaw.wrong_count(stated, @rows) }
      @closing_count = stated
    }
  }
}

pub unique type Export {
  pub readonly system: System,
  pub readonly progress: Progress = Progress {},
  lines: streams.LineReader,
  table: csv.LineReader,
}

pub fn Export.new(system: System) -> Export {
  table = csv.line_reader(',')

  // Giving up at the CSV reader's own limit keeps an export with no line feeds from being loaded
  // whole.
  Export { system, lines: streams.LineReader.new_fail_fast(table.max_row_bytes), table }
}

// Returns the next row, or none at a clean end. `source` returns the export's next chunk of bytes.
pub fn Export.next_row<E>(edit self, source: fn() -> List<u8>? fails E) -> Row? {
  claim @progress.latest >= old @progress.latest
  claim if succeeds {
    match result {
      some(row) => row.subscriber == @progress.latest
      none => @progress.closing_count == @progress.rows
    }
  }

  // Each row that counts toward the closing count is handed over, so none is passed over unseen.
  claim if succeeds {
    @progress.rows == old @progress.rows + if result is none { 0 } else { 1 }
  }

  // The count doesn't close an export unless the end of its input comes next, and no line is
  // excused from the checks.
  claim if succeeds {
    if result is none {
      last Export.next_line returned :end_of_input
    } else {
      @progress.closing_count is none
    }
  }

  claim if succeeds {
    Export.next_line never failed
      and Progress.accept never failed
      and Progress.accept.calls.size == Export.next_line.calls.size
  }

  loop {
    line = @next_line(source) catch Flaw(flaw) { fail @error(flaw) }
    @progress.accept(line) catch flaw { fail @error(flaw) }
    match take line {
      :row(row) => return row
      :count(_) => {}
      :end_of_input => return none
    }
  }
}

fn Export.next_line<E>(edit self, source: fn() -> List<u8>? fails E) -> Line {
  loop {
    has_line = @lines.next(source) catch streams.LineTooLong(long) {
      fail BadExport { system: @system, line: long.number, flaw: :not_csv(:row_too_long) }
    }

    if not has_line { return :end_of_input }
    match @table.add_line(@lines.line_with_ending()) {
      :row => return parse_line(@system, @table.row)
      :invalid(kind) => fail Flaw.not_csv(kind)
      // No cell has a line break in it, so only a blank line may be passed over.
      :need_input => if @table.is_mid_row() { fail Flaw.not_csv(:unclosed_quote) }
    }
  }
}

fn Export.error(self, flaw: Flaw) -> BadExport {
  BadExport { system: @system, line: @lines.number, flaw }
}
