// The circulation desk's settings, which are in desk.json in its folder.
import io
import json { Json }
import settings
import ./desk_folder { DeskFolder }
import ./policy { Service }
import ./rows { System }

type ShellLine = Text where not it.is_blank(), "can't be blank"
type PlanName = Text where not it.is_empty(), "can't be empty"

pub data Exports { billing: ShellLine, access: ShellLine, delivery: ShellLine }
pub data Updates { access: ShellLine, delivery: ShellLine }

pub data Desk is Json {
  grace_days: u32,
  removal_limit: Size,
  renewals: Bool = false,  // Whether billing may list many terms for a reader.
  plans: Map<Text, List<Service>>,
  passes: List<PlanName> = [],  // The free plans that the desk sets up by hand.
  exports: Exports,
  updates: Updates,
} where passes.all(name => not plans.has(name)), "passes can't name one of the desk's plans"

pub fn load(folder: Path) -> Desk { settings.json_file<Desk>("{folder}/desk.json") }

pub data Replaced {}

Replaced is Shown {
  fn text(self) -> Text {
    "desk.json or its folder was replaced while it was being read"
  }
}

// Fails unless these are the open folder's settings. `load` goes by the folder's name, which may
// have led to another just then.
pub fn Desk.check_is_in(self, folder: DeskFolder) {
  text = read_settings_in(folder)

  // This has to accept all that `load` does, such as a byte-order mark.
  found = json.decode<Desk>(text) catch _ { fail Replaced {} }
  if found != self { fail Replaced {} }
}

fn read_settings_in(folder: DeskFolder) -> Text {
  folder.opened.read_text("desk.json") catch io.Error { reason: :link, .. } {
    // An open folder follows no link by itself.
    folder.opened.read_text(linked_settings_path(folder))
  }
}

// Returns where the link desk.json leads, relative to the folder. `load` only follows a link that
// stays inside, so if it now leads out, or the folder is gone, something was replaced.
fn linked_settings_path(folder: DeskFolder) -> Text {
  target = io.real_path("{folder.path}/desk.json")
  folder.path.relative_path_of(target) catch e {
    if e is :unknown(reason) and reason is not :missing | :not_folder {
      fail io.error(folder.path, reason)
    }

    fail Replaced {}
  }
}

pub fn Exports.command(self, system: System) -> Str {
  match system {
    :billing => @billing
    :access => @access
    :delivery => @delivery
  }
}

pub fn Updates.command(self, service: Service) -> Str {
  match service {
    :access => @access
    :delivery => @delivery
  }
}
