// Large newspapers for the other tests, drawn from fixed seeds.
import random
import ../model { Book, DrawnRow, Newspaper, Offset, Plan, Reader }

fn draw_days(edit rng: random.Rng) -> (Offset, Offset) { (rng.below(7) - 3, rng.below(7) - 3) }

fn draw_row(edit rng: random.Rng) -> DrawnRow {
  unlisted: Plan = if rng.below(3) == 0 { :gift } else { :staff }
  DrawnRow {
    plan: [Plan.daily, :sunday, :digital, unlisted][rng.below(4)],
    term: draw_days(edit rng),
    hold: if rng.below(2) == 0 { draw_days(edit rng) } else { none },
    is_canceled: rng.below(3) == 0,
  }
}

// Returns terms that share no day, in any order. Some have gaps between them, and a few are
// unlisted.
fn draw_terms(edit rng: random.Rng) -> List<DrawnRow> {
  var terms = List<DrawnRow>(), first = -3
  while first <= 3 {
    last = min(first + rng.below(3), 3)
    var row = DrawnRow { ..draw_row(edit rng), term: (first, last) }
    if rng.below(2) == 0 { row.plan = :daily }
    if rng.below(3) > 0 { terms.push(row) }
    first = last + 1
  }

  rng.shuffle(edit terms)
  terms
}

// Generated newspapers are small. This one's findings also overflow from memory to the spool's
// file.
pub fn large_newspaper() -> Newspaper {
  var rng = random.new(1), readers = List<Reader>()
  for _ in 0..600 {
    rows =
      List<DrawnRow?>.filled_by(3, _ => if rng.below(5) > 0 { draw_row(edit rng) } else { none })
    book = Book.all[rng.below(3)]
    readers.push(Reader {
      billing: rows[0],
      access: rows[1],
      delivery: rows[2],
      again: if rng.below(5) == 0 { book } else { none },
      extra: if rng.below(10) == 0 { (book, draw_row(edit rng)) } else { none },
    })
  }

  Newspaper { readers, grace: 2 }
}

// A generated reader's terms nearly always conflict, and these seldom do.
pub fn renewing_newspaper(seed: u64) -> Newspaper {
  var rng = random.new(seed), readers = large_newspaper().readers
  for edit reader in readers {
    reader.other_terms = draw_terms(edit rng)
    reader.billing = reader.other_terms.pop()
  }

  Newspaper { readers, grace: rng.below(3), renewals: true }
}
