// The worker's side: `gridfill --worker` searches the branches that come on its standard input.
import cores
import io
import json
import tasks
import ./protocol { Assignment, Job, Reply }
import ./search { Searcher, misses_nothing }

// Returns when the input ends.
pub fn serve() { tasks.cancel_when(answer_assignments, send_heartbeats) }

pub fn send(reply: Reply) { io.write_stdout(protocol.line(reply)) }

// Stops if nobody is listening any more, and that stops the search too.
pub fn send_heartbeats() {
  while tasks.sleep(protocol.heartbeat_interval) is :woke {
    send(:heartbeat) catch _ { return }
  }
}

// All the long work is on another thread, so that heartbeats go on however slow the machine is.
fn answer_assignments() {
  var input = io.stdin()
  job_line = input.read_line() else return
  job = cores.compute(() => Frozen.of(json.decode<Job>(job_line))) else return
  work_on(job, edit input)
}

fn work_on(job: Job, edit input: io.Reader) {
  // Each finding is a fresh search's for the latest opening, on the job's whole budget.
  claim before send(reply) {
    if reply is :done(finding) {
      (last json.decode<Assignment>(_) returned assignment)
        and finding == Searcher.new(job.puzzle).search(assignment.opening, job.budget)
        and misses_nothing(finding, job.puzzle, assignment.opening)
    }
  }

  searcher = cores.compute(() => Frozen.of(Searcher.new(job.puzzle))) else return
  send(:ready)
  while input.read_line() is some(line) {
    Assignment { opening } = json.decode<Assignment>(line)
    finding = cores.compute(() => searcher.search(opening, job.budget)) else return
    prove finding == searcher.search(opening, job.budget)
    send(:done(finding))
  }
}
