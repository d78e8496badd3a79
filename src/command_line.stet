// who-gets-the-paper FOLDER [OPTIONS]
import cli
import time

pub const program = "who-gets-the-paper"

// Compares the billing, access and delivery exports, and corrects access and delivery.
pub data Options {
  folder: cli.File,       // the folder that has desk.json
  dry_run: Bool,          // list the corrections, but send none
  send: Bool,             // send the corrections, which is the default without --date
  date: time.Date?,       // judge as of this day, instead of today; needs --dry-run or --send
  timeout: Timeout = 2h,  // give up on a command or a report that takes longer, such as 30m
}

Options is cli.Cli {
  folder as "FOLDER"
  date as "--date DATE"
  timeout as "--timeout DURATION"
}

type Timeout = Duration where it > 0s, "must be more than 0s"

// Returns what's wrong, if the options don't make it clear whether to send.
pub fn Options.refusal(self) -> Text? {
  if @dry_run and @send { return "give either --dry-run or --send, but not both" }
  if @date is none or @dry_run or @send { return none }
  "--date needs either --dry-run or --send"
}
