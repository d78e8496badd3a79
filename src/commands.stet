// Runs the desk's shell commands, and connects them to this program with pipes.
import exec
import net

// `name` says which command it was, as in "billing export".
pub data CommandFailed { name: Text, reason: Text }

CommandFailed is Shown {
  fn text(self) -> Text { "the {@name} failed: {@reason}" }
}

pub data Job { name: Text, shell_line: Text, folder: Path, timeout: Duration }

fn Job.failure(self, reason: Str) -> CommandFailed { CommandFailed { name: @name, reason } }

// Runs the command to its end. It has a process tree of its own, so nothing that it starts can
// outlive it.
fn Job.run(self, input: exec.Stdio, output: exec.Stdio) {
  options = exec.Start {
    input,
    output,
    error: :inherit,
    folder: @folder,
    group: :tree(1s),
    input_permit: exec.any_input(),
  }

  ended = exec.run(exec.any_program("/bin/sh", ["-c", @shell_line]), options, @timeout) catch e {
    fail @failure("{e.reason}")
  }

  if ended.status is not :exited(0) { fail @failure("it ended with status {ended.code()}") }
  if not ended.complete { fail @failure("it left a process running") }
}

// A command whose output is read as it's needed. A full pipe makes the command wait.
pub type Producer { job: Job, read_end: net.Conn, write_end: net.Conn }

pub fn Producer.new(take job: Job) -> Producer {
  match take Exec.pipe() {
    :ok(read_end, write_end) => Producer { job, read_end, write_end }
    :failed(cause) => fail job.failure("couldn't make a pipe: {cause}")
  }
}

// Call this in one task and `next_chunk` in another. The write end stays open here until the
// command has succeeded, so the output of one that fails never seems to have ended.
pub fn Producer.run(self) {
  @job.run(:discard, :conn(@write_end.id()))
  Net.close(@write_end)
}

pub fn Producer.next_chunk(self) -> List<u8>? {
  @read_end.next() catch e { fail @job.failure("couldn't read its output: {e}") }
}
