// The command's side of one worker. A worker is a process, so it can be stopped whatever state it's
// in, and nothing that goes wrong in it can harm the command.
import exec
import json
import net
import streams
import system
import tasks
import ./protocol { Assignment, Reply }
import ./search { Finding, Opening }

pub type Fault = crashed | silent | bad_reply | not_started(Text)

Fault is Shown {
  fn text(self) -> LogLine {
    match self {
      :crashed => "a worker crashed"
      :silent => "a worker went silent"
      :bad_reply => "a worker sent a bad reply"
      :not_started(reason) => "a worker couldn't be started ({system.unquoted_line(reason)})"
    }
  }
}

pub type WorkerProcess {
  child: exec.Child,
  input: net.ConnId,
  output: net.ConnId,
  lines: streams.LineReader,
  unread: List<u8> = [],  // what has come from `output`, and `lines` hasn't taken yet
  timeout: Duration,      // how long it may show no sign of life
}

// Returns a worker that has loaded the job. Until then there's no telling whether the machine has
// the threads and the memory for it.
pub fn WorkerProcess.start(job_line: Str, timeout: Duration) -> WorkerProcess {
  claim before WorkerProcess.send(_, sent) { sent == job_line.bytes }
  claim if succeeds { last WorkerProcess.receive returned :ready }

  var process = launch(timeout)
  process.load(job_line) catch fault {
    process.stop()
    fail fault
  }

  process
}

fn launch(timeout: Duration) -> WorkerProcess {
  options = exec.Start {
    input: :pipe,
    output: :pipe,
    error: :inherit,
    group: :new_group,  // If Ctrl-C reached the workers too, it would look like a crash.
    input_permit: exec.any_input(),  // A worker reads its input as data.
  }

  child = match exec.start("/proc/self/exe --worker", options) {
    :started(started) => started
    :not_runnable => fail Fault.not_started("this program can't be run")
    :failed(cause) => fail Fault.not_started("{cause}")
  }

  input = Exec.stream(child, :input) else panic("the input is a pipe")
  output = Exec.stream(child, :output) else panic("the output is a pipe")
  WorkerProcess { child, input, output, lines: streams.LineReader.new(system.no_limit), timeout }
}

fn WorkerProcess.load(edit self, job_line: Str) {
  @send(job_line)
  if @next_news() is not :ready { fail Fault.bad_reply }
}

// Has the worker search a branch. It fails in a canceled task too. After any failure, stop this
// worker, or its late reply could be taken for the next branch's.
pub fn WorkerProcess.search(edit self, opening: Opening) -> Finding {
  // The finding is the one that the worker sent when it was asked about this opening.
  claim before WorkerProcess.send(_, sent) { sent == protocol.line(Assignment { opening }).bytes }
  claim before WorkerProcess.receive(_) { WorkerProcess.send returned _ }
  claim if succeeds {
    last json.decode<Reply> returned reply and reply == :done(result)
  }

  @send(protocol.line(Assignment { opening }))
  :done(finding) = @next_news() else fail Fault.bad_reply
  finding
}

// Waits for a sign of life from a worker that has no branch. It fails as `search` does.
pub fn WorkerProcess.await_heartbeat(edit self) {
  if @receive() is not :heartbeat { fail Fault.bad_reply }
}

// Returns once the process is gone. It has nothing to save, and a frozen one would ignore SIGTERM.
pub fn WorkerProcess.stop(take self) { _ = exec.stop(@child, :kill, 0s) }

// The timeout applies to each piece, since a worker that's reading a long list isn't silent.
fn WorkerProcess.send(self, line: [u8]) {
  var rest = line
  while not rest.is_empty() {
    sent = transfer([], [@input], @timeout, () => {
      :sent(count) = Net.write_some(@input, rest) else fail Fault.crashed
      count
    })

    rest = rest[sent..]
  }
}

// Waits for a reply that isn't a heartbeat.
fn WorkerProcess.next_news(edit self) -> Reply {
  loop {
    reply = @receive()
    if reply is not :heartbeat { return reply }
  }
}

fn WorkerProcess.receive(edit self) -> Reply {
  while not (@lines.next_from_buffer(edit @unread, false) catch _ { fail Fault.bad_reply }) {
    _ = transfer([@output], [], @timeout, () => {
      :ok(count) = Net.read_some(@output, edit @unread, 64 << 10) else fail Fault.crashed
      count
    })
  }

  json.decode<Reply>(@lines.line()) catch _ { fail Fault.bad_reply }
}

// Waits for one of a worker's pipes, and returns how many bytes `move_bytes` got through it.
//
// A wait also times out if it's the command that was paused. So a worker is silent only if no bytes
// can be moved even after that, and `move_bytes` mustn't wait.
fn transfer(
  to_read: [net.ConnId],
  to_write: [net.ConnId],
  timeout: Duration,
  move_bytes: fn() -> Int fails Fault,
) -> Int {
  waited = tasks.limit_waits(timeout, () => Net.wait_for_any(to_read, to_write))
  if waited is :canceled | :malformed { fail Fault.crashed }
  moved = move_bytes()
  if moved == 0 and waited is :timed_out { fail Fault.silent }
  moved
}
