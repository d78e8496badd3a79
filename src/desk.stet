// The circulation desk's settings, which are in desk.json in its folder.
import json { Json }
import settings
import ./policy { Service }
import ./rows { System }

type ShellLine = Text where not it.is_blank(), "can't be blank"
type PlanName = Text where not it.is_empty(), "can't be empty"

pub data Exports { billing: ShellLine, access: ShellLine, delivery: ShellLine }
pub data Updates { access: ShellLine, delivery: ShellLine }

pub data Desk is Json {
  grace_days: u32,
  removal_limit: Size,
  renewals: Bool = false,  // Whether billing may list many terms for a reader.
  plans: Map<Text, List<Service>>,
  passes: List<PlanName> = [],  // The free plans that the desk sets up by hand.
  exports: Exports,
  updates: Updates,
} where passes.all(name => not plans.has(name)), "passes can't name one of the desk's plans"

pub fn load(folder: Path) -> Desk { settings.json_file<Desk>("{folder}/desk.json") }

pub fn Exports.command(self, system: System) -> Str {
  match system {
    :billing => @billing
    :access => @access
    :delivery => @delivery
  }
}

pub fn Updates.command(self, service: Service) -> Str {
  match service {
    :access => @access
    :delivery => @delivery
  }
}
