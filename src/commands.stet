// Runs the desk's shell commands, and connects them to this program with pipes.
import exec
import io
import net
import tasks

// With pipefail, a pipeline fails if any stage does. --norc and -p keep bash from running the
// user's startup files first, which could turn that off or move to another folder.
const shell_options: List<Text> = ["--norc", "-p", "-o", "pipefail", "-c"]

// `name` says which command it was, as in "billing export".
pub data CommandFailed { name: Text, reason: Text }

CommandFailed is Shown {
  fn text(self) -> Text { "the {@name} failed: {@reason}" }
}

pub data Job { name: Text, shell_line: Text, folder: read io.Folder, timeout: Duration }

fn Job.failure(self, reason: Str) -> CommandFailed { CommandFailed { name: @name, reason } }

fn Job.make_pipe(self) -> (net.Conn, net.Conn) {
  match take Exec.pipe() {
    :ok(read_end, write_end) => (read_end, write_end)
    :failed(cause) => fail @failure("couldn't make a pipe: {cause}")
  }
}

fn Job.read_pipe(self, read_end: net.Conn) -> List<u8>? {
  read_end.next() catch e { fail @failure("couldn't read its pipe: {e}") }
}

// Runs the command to its end. It has a process tree of its own, so nothing that it starts can
// outlive it. An `output` of :pipe is passed on to standard error, to keep it out of the report.
fn Job.run(self, input: exec.Stdio, output: exec.Stdio, timeout: Duration) {
  claim if succeeds {
    last exec.run_streaming returned run and run.status is :exited(0) and run.complete
  }

  options = exec.Start {
    input,
    output,
    error: :inherit,
    group: :tree(1s),
    input_permit: exec.any_input(),
  }.in_folder(@folder.handle) catch e {
    fail @failure("couldn't enter the folder: {e}")
  }

  // A write to this only makes its own task wait. If standard error is gone, the output is dropped.
  stderr = Exec.standard_stream(:error)
  command = exec.any_program("/bin/bash", shell_options + [@shell_line])
  ended = exec.run_streaming(command, options, timeout, chunk => {
    if stderr is :ok(stream) { _ = Net.write(stream, chunk) }
  }) catch e {
    fail @failure(
      if e.reason is :output_incomplete { "it left a process running" } else { "{e.reason}" }
    )
  }

  if ended.status is not :exited(0) { fail @failure("it ended with status {ended.code()}") }
}

// A command whose output is read as it's needed. A full pipe makes the command wait.
//
// Its timeout is kept by its reader. Commands that are read side by side all run out of time if one
// hangs, and only the reader knows which one it was waiting for.
pub type Producer { job: Job, deadline: MonotonicTime, read_end: net.Conn, write_end: net.Conn }

pub fn Producer.new(take job: Job) -> Producer {
  (read_end, write_end) = job.make_pipe()
  Producer { deadline: Clock.monotonic() + job.timeout, job, read_end, write_end }
}

// Call this in one task and `next_chunk` in another, and cancel this if that fails. The write end
// stays open here until the command has succeeded, so the output of one that fails never seems to
// have ended.
pub fn Producer.run(self) {
  claim if succeeds { Job.run returned _ }

  @job.run(:discard, :conn(@write_end.id()), forever)
  Net.close(@write_end)
}

pub fn Producer.next_chunk(self) -> List<u8>? {
  tasks.limit_waits(@deadline - Clock.monotonic(), () => @job.read_pipe(@read_end)) catch e {
    fail if Clock.monotonic() >= @deadline { @job.failure("it timed out") } else { e }
  }
}

// Runs the command, and pipes it what `fill` writes. It has to read all of that, and succeed.
pub fn Job.feed<E>(self, fill: fn(fn([u8]) fails CommandFailed) fails E | CommandFailed) {
  claim if succeeds { Job.run returned _ and Job.read_pipe returned none }

  // A print blocks the whole program, so no signal or timeout could stop the command meanwhile.
  claim never uses Log
  claim never uses Stdout

  (read_end, write_end) = @make_pipe()
  _ = tasks.all(
    () => {
      fill(bytes => write_end.add(bytes) catch e { fail @failure("couldn't write to it: {e}") })
      Net.close(write_end)
    },
    () => {
      @run(:conn(read_end.id()), :pipe, @timeout)

      // A write that fits in the pipe succeeds even if nobody reads it, so look at what's left.
      if @read_pipe(read_end) is not none { fail @failure("it didn't read all of its input") }
    },
  )
}
