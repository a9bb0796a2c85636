// Workers that play a script, in place of real ones. The command itself is the real one.
import io
import json
import tasks
import unix
import server/scenarios { write_file }
import /src/main as command
import /src/protocol { Assignment }
import /src/search { Finding, Placed }
import /src/worker

pub type Ending = filled | no_fill | over_budget

pub type Mishap =
  | crash
  | crash_mid_reply
  | freeze
  | garbage
  | unreal_fill
  | other_branchs_fill
  | too_many_words
  | negative_words

// What happens to a branch: a mishap at each of its first attempts, and then an ending. Each
// attempt takes `time`. If the branch finishes, it has placed `placed` words.
pub data Part {
  ending: Ending,
  time: Duration = 0s,
  mishaps: List<Mishap> = [],
  placed: Placed = 0,
}

// The times are few, so that branches often end together, and one is longer than the timeout.
pub table Pace | time: Duration {
  instant      | 0s
  quick        | 100ms
  slow         | 1500ms
}

pub type Mishaps = List<Mishap> where it.size <= 3
pub type FewWords = Int where 0 <= it <= 9

// Parts for a test to generate.
pub type Script = List<(Ending, Pace, Mishaps, FewWords)> where 2 <= it.size <= 7

pub fn parts_of(script: Script) -> List<Part> {
  script.map(((ending, pace, mishaps, placed)) => Part { ending, time: pace.time, mishaps, placed })
}

pub data Attempt { branch: Size, pid: Int, began: MonotonicTime, has_replied: Bool = false }

// How a worker fails if the machine has no thread or no memory to spare for it.
pub type Dud = dies_at_once | dies_on_its_job | hangs

// A machine with room for only a few workers. All those that are started after them are duds.
pub data Machine { room: Size, dud: Dud }

pub type AttemptLog { attempts: List<Attempt> = [], workers: Size = 0 }

pub shared port Stage = AttemptLog { enter, begin, note_reply, attempts_at }

pub fn AttemptLog.new() -> AttemptLog { AttemptLog {} }

// Returns how many workers were started before this one.
pub fn AttemptLog.enter(edit self) -> Size { replace(edit @workers, @workers + 1) }

pub fn AttemptLog.begin(edit self, take attempt: Attempt) -> Size {
  @attempts.push(attempt)
  @attempts.size - 1
}

pub fn AttemptLog.note_reply(edit self, attempt: Size) { @attempts[attempt].has_replied = true }

pub fn AttemptLog.attempts_at(self, branch: Size) -> List<Attempt> {
  @attempts.filter(attempt => attempt.branch == branch)
}

// Runs a scene in which `grid words` has a branch for each part. Branch n's fill is the word "0n".
pub fn with_parts(parts: [Part], scene: fn()) { with_parts_on(none, parts, scene) }

pub fn with_parts_on(machine: Machine?, parts: [Part], scene: fn()) {
  scenarios.run(command.main, autostart: false, other_programs: _ => act(machine, parts), () => {
    write_file("grid", "..")
    write_file("words", List.filled_by(parts.size, branch => branch.zero_pad(2)).join("\n"))
    scene()
  })
}

// Runs a scene with the grid `..`, and workers that read a little at a time and then find word 0.
pub fn with_slow_reader(scene: fn()) {
  scenarios.run(command.main, autostart: false, other_programs: _ => read_slowly(), () => {
    write_file("grid", "..")
    scene()
  })
}

fn read_slowly() -> u8 {
  tasks.cancel_when(() => {
    read_a_line_slowly()
    worker.send(:ready)
    read_a_line_slowly()
    worker.send(:done(:filled([0], 0)))
  }, worker.send_heartbeats) catch _ {
    return 1
  }

  0
}

fn read_a_line_slowly() {
  while io.read_stdin_chunk() is some(chunk) {
    _ = tasks.sleep(10us * chunk.size)
    if chunk.has('\n') { return }
  }
}

fn act(machine: Machine?, parts: [Part]) -> u8 {
  if machine is some(Machine { room, dud }) and Stage.enter() >= room { return act_as_dud(dud) }
  answer_assignments(parts) catch _ { return 1 }
  0
}

fn act_as_dud(dud: Dud) -> u8 {
  var input = io.stdin()
  match dud {
    :dies_at_once => {}
    :dies_on_its_job => _ = input.read_line() catch _ { none }
    :hangs => _ = tasks.sleep(1000h)
  }

  102
}

type Crash {}

fn answer_assignments(parts: [Part]) {
  var input = io.stdin()
  _job = input.read_line()
  worker.send(:ready)
  while tasks.cancel_when(() => input.read_line(), worker.send_heartbeats) is some(line) {
    branch = json.decode<Assignment>(line).opening[0]
    part = parts[branch]
    mishap = part.mishaps.get(Stage.attempts_at(branch).size)
    attempt = Stage.begin(Attempt { branch, pid: Process.pid(), began: Clock.monotonic() })
    tasks.cancel_when(() => { _ = tasks.sleep(part.time) }, worker.send_heartbeats)
    if mishap is some(kind) {
      act_out(kind, branch)
    } else {
      Stage.note_reply(attempt)
      worker.send(:done(finding_of(part, branch)))
    }
  }
}

fn act_out(mishap: Mishap, branch: Size) {
  match mishap {
    :crash => fail Crash {}
    :crash_mid_reply => {
      io.write_stdout(protocol.line(protocol.Reply.done(:no_fill(0))).trim_end())
      fail Crash {}
    }
    :freeze => _ = tasks.sleep(1000h)
    :garbage => io.write_stdout("oops\n")
    :unreal_fill => worker.send(:done(:filled([branch, branch], 0)))
    :other_branchs_fill => worker.send(:done(:filled([branch ^ 1], 0)))
    :too_many_words => worker.send(:done(:no_fill(100_001)))  // The default budget is one less.
    :negative_words =>
      io.write_stdout(protocol.line(protocol.Reply.done(:no_fill(1))).replace("1", "-1"))
  }
}

fn finding_of(part: Part, branch: Size) -> Finding {
  match part.ending {
    :filled => :filled([branch], part.placed)
    :no_fill => :no_fill(part.placed)
    :over_budget => :over_budget
  }
}
