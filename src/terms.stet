// One reader's billing rows, where the desk allows renewals.
import ./rows { Row, is_in_date_order }

// The rows are in the export's order, since that decides which two a conflict shows.
pub type Terms { pub readonly rows: List<Row> }
  claim every later in 0..@rows.size {
    every earlier in 0..later { not @rows[earlier].term.overlaps(@rows[later].term) }
  }

pub fn Terms.new(take first: Row, take second: Row) -> Terms {
  proved require not first.term.overlaps(second.term)

  Terms { rows: [first, second] }
}

// Adds a row, unless it's there already. If it conflicts, returns the first row that it conflicts
// with.
pub fn Terms.add(edit self, row: Row) -> Row? {
  claim result == (old @rows).first_where(other => other != row and other.term.overlaps(row.term))

  at = @rows.find_where(other => other.term.overlaps(row.term)) else {
    @rows.push(row)
    return none
  }

  if @rows[at] == row { none } else { @rows[at] }
}

pub fn Terms.in_date_order(self) -> List<Row> {
  claim is_in_date_order(result) and is_permutation(result, @rows)

  @rows.sorted_by(row => row.term.first)
}

// The rules are given the same list, whatever order the export had the rows in.
pub proof fn export_order_is_ignored(one: Terms, other: Terms) {
  require every row: Row { one.rows.has(row) == other.rows.has(row) }

  claim one.in_date_order() == other.in_date_order()

  same_members_sorted(
    one.in_date_order(),
    other.in_date_order(),
    (a, b) => a.term.first < b.term.first,
  )
}
