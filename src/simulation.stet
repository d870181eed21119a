// Drives a cluster: feeds it a workload, and crashes its nodes, until everything has a receipt.
import random
import ./cluster { Cluster, time_step }
import ./network { Conditions, Interval }
import ./protocol { Attempt, Event, Node, Policy }
import ./records { EpochNumber, SubmissionId }
import ./workload { Count, Load, PositiveCount, Workload }

pub data Scenario {
  servers: PositiveCount,
  epoch_length: Interval,
  load: Load,
  conditions: Conditions,
  crashes: Count,
  seed: Int,
}

const min_downtime = 20ms
const max_downtime = 200ms

// Sets the timeouts to suit the network, as an operator would. Within the silence limit, a server
// that's up is expected to get twenty answers through, which makes a false alarm very rare.
fn Scenario.policy(self) -> Policy {
  resend_after = @conditions.max_delay * 2 + time_step
  delivered_percent = 100 - @conditions.loss_percent
  tries = 20 * 100 * 100 / (delivered_percent * delivered_percent)
  Policy { epoch_length: @epoch_length, resend_after, silence_limit: resend_after * tries }
}

// What a server has run in its current epoch.
data MemoryUse { epoch: EpochNumber = 0, submissions: Size = 0, oversized: SubmissionId? = none }

// An oversized upload fits in a server's memory only if the server runs nothing else in that epoch.
fn MemoryUse.overloaded_by(self) -> SubmissionId? {
  if @submissions > 1 { @oversized } else { none }
}

pub type Simulation {
  pub readonly cluster: Cluster,
  workload: Workload,
  rng: random.Rng,
  crash_times: Deque<Duration>,
  memory_use: List<MemoryUse>,
}

pub fn Simulation.new(scenario: Scenario) -> Simulation {
  // Each part has its own stream, so that a change to the network leaves the load as it was.
  Scenario { servers, load, conditions, crashes, seed, .. } = scenario
  var rng = random.stream(seed, 0)
  load_ms = load.time_for(load.submissions).ms()
  crash_times = List.filled_by(crashes, _ => Duration.from_ms(rng.between(0, load_ms)))
  Simulation {
    cluster: Cluster(servers, scenario.policy(), conditions, random.stream(seed, 1)),
    workload: Workload(load, random.stream(seed, 2)),
    rng,
    crash_times: Deque.of(crash_times.sorted()),
    memory_use: List.filled(servers, MemoryUse {}),
  }
}

pub fn Simulation.is_finished(self) -> Bool {
  @workload.is_finished() and @crash_times.is_empty() and @cluster.is_settled()
}

// Runs one step of time, and returns what happened in it.
pub fn Simulation.step(edit self) -> List<Event> {
  while @workload.next_arrival(@cluster.now) is some(submission) { @cluster.submit(submission) }
  @cluster.step()

  var events = @cluster.take_events()
  for event in events {
    if event is :started(attempt) { @use_memory(attempt) }
  }

  @crash_overloaded_servers(edit events)
  @crash_at_random()
  events + @cluster.take_events()
}

fn Simulation.use_memory(edit self, attempt: Attempt) {
  edit used = @memory_use[attempt.server]
  if used.epoch != attempt.epoch { used = MemoryUse { epoch: attempt.epoch } }
  used.submissions += 1
  if @workload.is_oversized(attempt.submission.id) { used.oversized = attempt.submission.id }
}

fn Simulation.crash_overloaded_servers(edit self, edit events: List<Event>) {
  for server in 0..@memory_use.size {
    culprit = @memory_use[server].overloaded_by() else continue
    events.push(:ran_out_of_memory(server, culprit))
    @memory_use[server] = MemoryUse {}
    @crash(:server(server))
  }
}

// The coordinator is as likely to crash as any one server.
fn Simulation.crash_at_random(edit self) {
  while @crash_times.first() is some(time) and time <= @cluster.now {
    @crash_times.pop_front()
    choice = @rng.below(@cluster.servers.size + 1)
    @crash(if choice < @cluster.servers.size { :server(choice) } else { :coordinator })
  }
}

fn Simulation.crash(edit self, node: Node) {
  @cluster.crash(node, Duration.from_ms(@rng.between(min_downtime.ms(), max_downtime.ms())))
}
