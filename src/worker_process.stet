// The command's side of one worker. A worker is a process, so it can be stopped whatever state it's
// in, and nothing that goes wrong in it can harm the command.
import error
import exec
import json
import net
import streams
import system
import tasks
import ./protocol { Assignment, Reply }
import ./search { Finding, Opening }

pub type Fault = crashed | silent | bad_reply | not_started(Text)

Fault is Shown {
  fn text(self) -> LogLine {
    match self {
      :crashed => "a worker crashed"
      :silent => "a worker went silent"
      :bad_reply => "a worker sent a bad reply"
      :not_started(reason) => "a worker couldn't be started ({system.unquoted_line(reason)})"
    }
  }
}

pub type WorkerProcess {
  child: exec.Child,
  input: net.ConnId,
  output: net.ConnId,
  lines: streams.LineReader,
  timeout: Duration,  // how long it may show no sign of life
}

// Returns a worker that has loaded the job. Until then there's no telling whether the machine has
// the threads and the memory for it.
pub fn WorkerProcess.start(job_line: Str, timeout: Duration) -> WorkerProcess {
  claim before WorkerProcess.send(_, sent) { sent == job_line.bytes }
  claim if succeeds { last WorkerProcess.receive returned :ready }

  var process = launch(timeout)
  process.load(job_line) catch fault {
    process.stop()
    fail fault
  }

  process
}

fn launch(timeout: Duration) -> WorkerProcess {
  options = exec.Start {
    input: :pipe,
    output: :pipe,
    error: :inherit,
    group: :new_group,  // If Ctrl-C reached the workers too, it would look like a crash.
    input_permit: exec.any_input(),  // A worker reads its input as data.
  }

  child = match exec.start("/proc/self/exe --worker", options) {
    :started(started) => started
    :not_runnable => fail Fault.not_started("this program can't be run")
    :failed(cause) => fail Fault.not_started("{cause}")
  }

  input = Exec.stream(child, :input) else panic("the input is a pipe")
  output = Exec.stream(child, :output) else panic("the output is a pipe")
  WorkerProcess { child, input, output, lines: streams.LineReader.new(system.no_limit), timeout }
}

fn WorkerProcess.load(edit self, job_line: Str) {
  @send(job_line)
  if @next_news() is not :ready { fail Fault.bad_reply }
}

// Has the worker search a branch. It fails in a canceled task too. After any failure, stop this
// worker, or its late reply could be taken for the next branch's.
pub fn WorkerProcess.search(edit self, opening: Opening) -> Finding {
  // The finding is the one that the worker sent when it was asked about this opening.
  claim before WorkerProcess.send(_, sent) { sent == protocol.line(Assignment { opening }).bytes }
  claim before WorkerProcess.receive(_) { WorkerProcess.send returned _ }
  claim if succeeds {
    last json.decode<Reply> returned reply and reply == :done(result)
  }

  @send(protocol.line(Assignment { opening }))
  :done(finding) = @next_news() else fail Fault.bad_reply
  finding
}

// Waits for a sign of life from a worker that has no branch. It fails as `search` does.
pub fn WorkerProcess.await_heartbeat(edit self) {
  if @receive() is not :heartbeat { fail Fault.bad_reply }
}

// Returns once the process is gone. It has nothing to save, and a frozen one would ignore SIGTERM.
pub fn WorkerProcess.stop(take self) { _ = exec.stop(@child, :kill, 0s) }

// The timeout applies to each piece, since a worker that's reading a long list isn't silent.
fn WorkerProcess.send(self, line: [u8]) {
  for piece in line.chunks(64 << 10) {
    tasks.limit_waits(@timeout, () => @input.add(piece)) catch e { fail fault_of(e) }
  }
}

// Waits for a reply that isn't a heartbeat.
fn WorkerProcess.next_news(edit self) -> Reply {
  loop {
    reply = @receive()
    if reply is not :heartbeat { return reply }
  }
}

fn WorkerProcess.receive(edit self) -> Reply {
  has_line = tasks.limit_waits(@timeout, () => @output.next_line(edit @lines)) catch e {
    fail fault_of(e)
  }

  if not has_line { fail Fault.crashed }
  json.decode<Reply>(@lines.line()) catch _ { fail Fault.bad_reply }
}

fn fault_of(e: error.Error) -> Fault {
  if e.cause is :timed_out { :silent } else { :crashed }
}
