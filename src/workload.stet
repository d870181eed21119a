// Makes up a tax season's submissions, which arrive at a steady rate.
import random
import ./records { Form, Request, Submission, SubmissionId }

// The upper limits only keep the arithmetic on counts and times from overflowing.
pub type Count = Int where 0 <= it <= 1_000_000_000
pub type PositiveCount = Int where 1 <= it <= 1_000_000_000

pub data Load {
  submissions: Count,
  oversized: Count,
  clients: PositiveCount,
  per_second: PositiveCount,
} where oversized <= submissions

// The time that the first `count` submissions take to arrive.
pub fn Load.time_for(self, count: Int) -> Duration { 1s * count / @per_second }

pub type Workload {
  load: Load,
  rng: random.Rng,
  arrived: Size = 0,
  oversized: Set<SubmissionId> = Set(),
}

pub fn Workload.new(load: Load, take rng: random.Rng) -> Workload { Workload { load, rng } }

pub fn Workload.is_finished(self) -> Bool { @arrived == @load.submissions }

// No node can tell this from the submission itself.
pub fn Workload.is_oversized(self, id: SubmissionId) -> Bool { @oversized.has(id) }

// Returns the next submission, if it has arrived by now. Submissions and clients count from 1.
pub fn Workload.next_arrival(edit self, now: Duration) -> Submission? {
  if @is_finished() or @load.time_for(@arrived) > now { return none }

  // These odds choose exactly as many as were asked for, and each submission equally often.
  is_oversized = @rng.below(@load.submissions - @arrived) < @load.oversized - @oversized.size
  @arrived += 1
  if is_oversized { @oversized.add(@arrived) }
  request = if is_oversized { Request.upload(:partnership) } else { @ordinary_request() }
  Submission { id: @arrived, client: @rng.between(1, @load.clients), request }
}

fn Workload.ordinary_request(edit self) -> Request {
  match @rng.below(10) {
    0..=5 => :upload(Form.all[@rng.below(Form.all.size)])
    6..=8 => :attach_latest
    else => :set_phone(@rng.between(555_0100, 555_0199))
  }
}

test "submissions arrive at the given rate, and the given number are oversized" {
  oversized = each(0, 7, 100)
  var workload =
    Workload(Load { submissions: 100, oversized, clients: 3, per_second: 50 }, random.new(1))
  for id in 1..=100 {
    due = 20ms * (id - 1)
    expect workload.next_arrival(due - 1ms) is none
    expect workload.next_arrival(due)?.id == id
  }

  expect workload.next_arrival(1h) is none
  expect workload.oversized.size == oversized
}
