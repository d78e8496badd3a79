import file_details
import system { FakeDisk }

with Fs, Disk, FileInfo, FileControl = FakeDisk.new()

// The ways that an editor might write the same settings.
type Layout = one_line | indented | windows | padded | escaped
type Place = in_the_folder | relative_link | absolute_link
data Saving { has_mark: Bool, layout: Layout, place: Place }

fn Saving.text_of(self, desk: Desk) -> Text {
  line = json.encode(desk)
  text = match @layout {
    :one_line => line
    :indented => json.pretty(line, "\t") + "\n"
    :windows => json.pretty(line).replace("\n", "\r\n")
    :padded => " \r\n\t{line}\n\n"
    :escaped => line.replace(`"grace_days":`, `"\u0067race_days":`)
  }

  if @has_mark { "\u{feff}{text}" } else { text }
}

// Puts these settings in the folder desk, in place of any that it had.
fn Place.save(self, text: Str) {
  io.make_folders("desk/settings")
  io.remove("desk/desk.json")
  io.save("desk/settings/real.json", text)
  match self {
    :in_the_folder => io.rename("desk/settings/real.json", "desk/desk.json")
    :relative_link => file_details.make_symlink("settings/real.json", "desk/desk.json")
    :absolute_link => file_details.make_symlink("/here/desk/settings/real.json", "desk/desk.json")
  }
}

fn Saving.save(self, desk: Desk) { @place.save(@text_of(desk)) }

test "any settings that are left alone load and pass the check, however they were saved" (
  desk: Desk,
  saving: Saving,
) {
  saving.save(desk)
  expect load("desk") == desk
  desk.check_is_in(DeskFolder.open("desk"))
}

test "other settings in their place fail the check, however they were saved" (
  desk: Desk,
  other: Desk,
  saving: Saving,
) {
  if other == desk { return }
  saving.save(other)
  expect desk.check_is_in(DeskFolder.open("desk")) fails Replaced {}
}

const plain = `
  {
    "grace_days": 14, "removal_limit": 2, "plans": {"digital": ["access"]},
    "exports": {"billing": "a", "access": "b", "delivery": "c"},
    "updates": {"access": "d", "delivery": "e"}
  }
  `

test "a small change fails the check, and so does a second mark or an emptied file" {
  (from, to) = each(
    ("14", "15"),
    (`"e"`, `"f"`),
    (`"e"`, "\"\u{feff}e\""),
    (plain, "\u{feff}\u{feff}{plain}"),
    (plain, ""),
  )
  place = each(Place.all)
  place.save(plain)
  folder = DeskFolder.open("desk")
  desk = load("desk")
  place.save(plain.replace(from, to))
  expect desk.check_is_in(folder) fails Replaced {}
}

// Checks linked settings. The link's target is found, and then the folder's path can't be.
fn check_with_failed_lookup(reason: system.FsError) {
  Place.relative_link.save(plain)
  folder = DeskFolder.open("desk")
  desk = load("desk")
  Disk.real_path.answer_next(:ok("/here/desk/settings/real.json"))
  Disk.real_path.answer_next(:failed(reason))
  desk.check_is_in(folder)
}

test "a disk error while a link is followed is reported as a disk error" {
  expect check_with_failed_lookup(:other) fails io.Error { path: "desk", reason: :other, .. }
}

test "a folder that goes away while a link is followed was replaced" {
  expect check_with_failed_lookup(each(:missing, :not_folder)) fails Replaced {}
}

fn load_and_check() {
  folder = DeskFolder.open("desk")
  load("desk").check_is_in(folder)
  folder.check_in_place()
}

test "whichever disk call fails, the desk is told of that, and not that anything was replaced" {
  each(Place.all).save(plain)
  var calls_before = 0
  loop {
    Fs.failing_calls = [calls_before]
    load_and_check() catch e { expect e is io.Error(_) | settings.Invalid(_) }

    // The failure is still to come once every call has had its turn.
    if not Fs.failing_calls.is_empty() { break }
    calls_before += 1
  }

  expect calls_before > 0
}
