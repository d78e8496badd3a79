// Exports that don't end cleanly.
import exec { Script }
import server/scenarios
import ../main {
  access, arguments, at_the_desk, delivery, nothing_sent, run, set_command, set_export,
  set_newspaper, set_rows,
}
import ../model { Book, DrawnRow, Effects, Newspaper, Reader }
import ./newspapers { large_newspaper }

with scenarios

// A position is taken modulo the number of bytes or rows.
type Damage =
  | exits_badly
  | cut_short(u16)
  | row_lost(u16)
  | row_repeated(u16)
  | row_garbled(u16)
  | out_of_order(u16)
  | row_after_count

fn damaged_export(rows: List<Text>, damage: Damage) -> Text {
  whole = model.with_count(rows)
  var lines: List<Text> = whole.lines().map(line => copy line)
  match damage {
    :exits_badly => {}
    // The last line feed may be left off, so this always cuts more than that.
    :cut_short(at) => return whole[..at % (whole.size - 1)]
    :row_lost(at) => _ = lines.remove(at % rows.size)
    :row_repeated(at) => lines.insert(at % rows.size, rows[at % rows.size])
    :row_garbled(at) => lines[at % rows.size] = rows[at % rows.size].replace("2027-01", "2027-13")
    :out_of_order(at) => {
      lines.insert(at % rows.size + 1, "1,{rows[0].cut(',').1 else ""}")
      lines[lines.size - 1] = "END,{rows.size + 1}"
    }
    :row_after_count => lines.push(rows[rows.size - 1])
  }

  lines.join("\n") + "\n"
}

// The second half of the damaged export comes long after the others have ended.
fn expect_damage_to_stop_all(paper: Newspaper, book: Book, damage: Damage) {
  at_the_desk(() => {
    set_newspaper(paper, paper.removals())
    text = damaged_export(paper.rows(book), damage)
    half = text.size / 2
    set_command(book.name, Script {
      steps: [:stdout(text[..half]), :sleep(1m), :stdout(text[half..])],
      code: if damage is :exits_badly { 1 } else { 0 },
    })

    seen = run()
    expect seen == Effects { exit_code: 3, messages: seen.messages, commands_started: 3 }
    expect seen.messages.starts_with("who-gets-the-paper: the {book} export")
  })
}

test "an export that fails, even long after its closing count, prevents all corrections" {
  at_the_desk(() => {
    name = each("billing", "access", "delivery")
    set_command(name, Script { steps: [:stdout("END,0\n"), :sleep(1m)], code: 5 })
    expect run() == nothing_sent("the {name} export failed: it ended with status 5")
  })
}

test "an export with no closing count prevents all corrections" {
  at_the_desk(() => {
    set_export("delivery", delivery.replace("END,1\n", ""))
    reason = "the delivery export, line 1: it ends without its closing count"
    expect run() == nothing_sent(reason)
  })
}

test "an export that goes out of order after the others have ended prevents all corrections" {
  at_the_desk(() => {
    set_export("access", "9,daily,2026-01-01,2027-12-31\n1,daily,2026-01-01,2027-12-31\nEND,2\n")
    expect run() == nothing_sent("the access export, line 2: subscriber 1 comes after 9")
  })
}

test "a locked-out reader isn't started if an export is unclosed, sorted as text or too slow" {
  row = "digital,2027-01-01,2027-01-31"
  (name, text, delay, reason) = each(
    (
      "delivery",
      "1,daily,2027-01-01,2027-01-31,,\n",
      0s,
      ", line 1: it ends without its closing count",
    ),
    ("access", "10,{row}\n9,{row}\nEND,2\n", 0s, ", line 2: subscriber 9 comes after 10"),
    ("access", "END,0\n", 8s, " failed: it timed out"),
  )
  at_the_desk(() => {
    set_rows("billing", ["1,daily,2027-01-01,2027-01-31,,,active"])
    set_rows("access", [])
    set_rows("delivery", [])
    set_command(name, Script { steps: [:sleep(delay), :stdout(text)] })
    expect run("{arguments} --timeout 2s") == nothing_sent("the {name} export{reason}")
  })
}

test "the desk is told what's wrong with an export" {
  at_the_desk(() => {
    (text, flaw) = each(
      ("2,\"daily\n", "line 1: a quote isn't closed"),
      ("2,daily\nEND,1\n", "line 1: the row has the wrong number of columns"),
      ("END,none\n", "line 1: the closing line isn't END,COUNT"),
      (access.replace("END,1", "END,3"), "line 2: the closing count is 3, but the rows number 1"),
      ("END,0\n{access}", "line 2: it goes on after its closing count"),
    )

    set_export("access", text)
    expect run() == nothing_sent("the access export, {flaw}")
  })
}

test "any damage to any export prevents all corrections" (
  drawn: Newspaper,
  book: Book,
  damage: Damage,
) {
  // This reader gives each export a row to damage, and needs a correction in both systems.
  paid = DrawnRow { plan: :daily, term: (0, 3), hold: none, is_canceled: false }
  ended = DrawnRow { ..paid, term: (-3, -1) }
  first = Reader { billing: paid, access: ended, delivery: ended, again: none, extra: none }
  expect_damage_to_stop_all(Newspaper { ..drawn, readers: [first] + drawn.readers }, book, damage)
}

test "damage that comes after many findings prevents all corrections too" {
  damage = each(Damage.exits_badly, :row_lost(400), :out_of_order(400))
  expect_damage_to_stop_all(large_newspaper(), each(Book.all), damage)
}
