// The desk's folder, held open for the whole run, since its name can come to mean another desk's.
import io

pub type DeskFolder { pub readonly path: Path, pub readonly opened: io.Folder }

pub data Moved { name: Text }

Moved is Shown {
  fn text(self) -> Text { "{@name} was moved or replaced" }
}

pub fn DeskFolder.open(take path: Path) -> DeskFolder {
  DeskFolder { opened: io.Folder.open_to_edit(path), path }
}

// Fails unless the name still leads to this folder, and it can be entered.
pub fn DeskFolder.check_in_place(self) {
  is_same = io.stat("{@path}/.") is some(named)
    and @opened.stat() is some(held)
    and named.is_same_file(held)

  if not is_same { fail Moved { name: @path.display() } }
}
