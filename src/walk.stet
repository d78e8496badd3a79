// Advances through the three exports side by side, looking only one row ahead in each.
import ./exports { Export }
import ./rows { Row, System }
import ./terms { Terms }

// What one export says about one subscriber. Only billing has several terms, and only if the desk
// allows renewals. Once two rows conflict, just those are kept.
pub type Entry = absent | one(Row) | several(Terms) | conflicting(Row, Row)

pub data Subscriber { number: u64, billing: Entry, access: Entry, delivery: Entry }

pub fn Subscriber.entry(self, system: System) -> read Entry {
  match system {
    :billing => @billing
    :access => @access
    :delivery => @delivery
  }
}

// Whether the entry is about this subscriber, and any conflict is between rows that differ.
spec fn Entry.is_for(self, number: u64) -> Bool {
  match self {
    :absent => true
    :one(row) => row.subscriber == number
    :several(terms) => terms.rows.all(row => row.subscriber == number)
    :conflicting(first, second) =>
      first.subscriber == number and second.subscriber == number and first != second
  }
}

// Whether this is one of the rows that the subscriber will be judged by.
pub spec fn Entry.has(self, row: Row) -> Bool {
  match self {
    :one(only) => only == row
    :several(terms) => terms.rows.has(row)
    :absent | :conflicting(_, _) => false
  }
}

// With renewals, rows only conflict if they share a day. Without, there are never several terms.
spec fn Entry.follows_renewals_setting(self, renewals: Bool) -> Bool {
  match self {
    :several(_) => renewals
    :conflicting(first, second) => not renewals or first.term.overlaps(second.term)
    :absent | :one(_) => true
  }
}

fn Entry.plus(take self, take row: Row, renewals: Bool) -> Entry {
  // A row only stands alone if every row so far was the same, and a conflict is never forgotten.
  claim if (old self) is :absent or old self == Entry.one(old row) {
    result == Entry.one(old row)
  } else {
    result is :several(_) | :conflicting(_, _)
  }

  claim if (old self) is :conflicting(_, _) { result == old self }
  claim if (old self).follows_renewals_setting(renewals) {
    result.follows_renewals_setting(renewals)
  }

  // Short of a conflict, no row is lost or made up.
  claim if result is not :conflicting(_, _) {
    every other: Row {
      result.has(other) == ((old self).has(other) or other == old row)
    }
  }

  match edit self {
    :absent => return :one(row)
    :one(first) => if first != row {
      is_renewal = renewals and not first.term.overlaps(row.term)
      return if is_renewal { :several(Terms.new(first, row)) } else { :conflicting(first, row) }
    }
    :several(terms) => if terms.add(row) is some(earlier) { return :conflicting(earlier, row) }
    :conflicting(_, _) => {}
  }

  self
}

// An export and its next row, which is none once it has ended cleanly.
type Cursor { export: Export, next: Row? }
  claim if @next is none { @export.progress.closing_count == @export.progress.rows }
  claim if @next is some(row) { row.subscriber <= @export.progress.latest }

spec fn Cursor.is_closed(self) -> Bool { @export.progress.closing_count == @export.progress.rows }

// Whether the export can have no more rows for this subscriber, unless it goes out of order.
spec fn Cursor.is_past(self, number: u64) -> Bool {
  if @next is some(row) { row.subscriber > number } else { @is_closed() }
}

fn Cursor.start<E>(system: System, source: fn(System) -> List<u8>? fails E) -> Cursor {
  var export = Export.new(system)
  next = export.next_row(() => source(system))
  Cursor { export, next }
}

// Moves past all of this subscriber's rows. They're only absent if the export has reached a higher
// number or its end.
fn Cursor.take_entry<E>(
  edit self,
  number: u64,
  renewals: Bool,
  source: fn(System) -> List<u8>? fails E,
) -> Entry {
  proved require if @next is some(row) { number <= row.subscriber }
  claim if succeeds { Export.next_row never failed }
  claim if succeeds { @is_past(number) }
  claim if succeeds { (result is :absent) == (old self).is_past(number) }

  claim if succeeds {
    result.is_for(number) and result.follows_renewals_setting(renewals)
  }

  // However many rows a subscriber has, one only stands alone if all of them are the same.
  claim if succeeds and result is :one(only) {
    old @next == only
      and every Export.next_row returned following {
        following?.subscriber != number or following == only
      }
  }

  // Unless two of them conflict, the entry has them all.
  claim if succeeds and result is :several(_) {
    (old @next) is some(first)
      and result.has(first)
      and every Export.next_row returned following {
        if following is some(row) and row.subscriber == number { result.has(row) }
      }
  }

  system = @export.system
  var entry = Entry.absent
  while @next?.subscriber == number {
    // Each row that has been read is in the entry, unless it's still waiting in `next`.
    invariant if entry is :absent { @next == old @next and Export.next_row never called }
    invariant if entry is :one(only) {
      old @next == only and every Export.next_row returned row { row == only or row == @next }
    }

    invariant if entry is :several(_) {
      (old @next) is some(first)
        and entry.has(first)
        and every Export.next_row returned seen {
          seen == @next or (seen is some(row) and entry.has(row))
        }
    }

    following = @export.next_row(() => source(system))
    entry = entry.plus(replace(edit @next, following) else panic("the loop saw a row"), renewals)
  }

  entry
}

fn lower(a: u64?, b: u64?) -> u64? {
  if a is some(x) and b is some(y) { min(x, y) } else { a else b }
}

type Walk { renewals: Bool, billing: Cursor, access: Cursor, delivery: Cursor }

fn Walk.next<E>(edit self, source: fn(System) -> List<u8>? fails E) -> Subscriber? {
  claim if succeeds { Export.next_row never failed }

  // Nobody is judged until every export has moved past them.
  claim if succeeds and result is some(Subscriber { number, .. }) {
    @billing.is_past(number) and @access.is_past(number) and @delivery.is_past(number)
  }

  // They get only their own rows, and are only absent from an export that had no more for them.
  claim if succeeds and result is some(Subscriber { number, billing, access, delivery }) {
    billing.is_for(number)
      and access.is_for(number)
      and delivery.is_for(number)
      and (billing is :absent) == (old @billing).is_past(number)
      and (access is :absent) == (old @access).is_past(number)
      and (delivery is :absent) == (old @delivery).is_past(number)
  }

  // Renewals apply to billing alone.
  claim if succeeds and result is some(Subscriber { billing, access, delivery, .. }) {
    billing.follows_renewals_setting(old @renewals)
      and access.follows_renewals_setting(false)
      and delivery.follows_renewals_setting(false)
  }

  // The walk only ends once every export has given the right closing count.
  claim if succeeds and result is none {
    @billing.is_closed() and @access.is_closed() and @delivery.is_closed()
  }

  number = try lower(
    @billing.next?.subscriber,
    lower(@access.next?.subscriber, @delivery.next?.subscriber),
  )
  Subscriber {
    number,
    billing: @billing.take_entry(number, @renewals, source),
    access: @access.take_entry(number, false, source),
    delivery: @delivery.take_entry(number, false, source),
  }
}

// Visits each subscriber once, in order. `source` returns the next chunk of a system's export.
// An export may still turn out to be bad after a visit, so act on nothing until this has returned.
pub fn each_subscriber<E>(
  renewals: Bool,
  source: fn(System) -> List<u8>? fails E,
  visit: fn(Subscriber) fails E,
) {
  claim if succeeds { Export.next_row never failed }
  claim if succeeds { last Walk.next returned none }

  var walk = Walk {
    renewals,
    billing: Cursor.start(:billing, source),
    access: Cursor.start(:access, source),
    delivery: Cursor.start(:delivery, source),
  }

  while walk.next(source) is some(subscriber) { visit(subscriber) }
}
