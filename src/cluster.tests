import ./audit { Audit }
import ./records { Request }

const quick = Policy { epoch_length: 6ms, resend_after: 5ms, silence_limit: 25ms }

const requests: List<Request> = [
  :upload(:wages),
  :attach_latest,
  :upload(:interest),
  :set_phone(5550100),
  :attach_latest,
]

// A cluster that's audited at every step.
data Trial { cluster: Cluster, audit: Audit, submitted: Size = 0 }

fn new_trial(server_count: Size, conditions: Conditions, seed: Int) -> Trial {
  Trial { cluster: Cluster(server_count, quick, conditions, random.new(seed)), audit: Audit() }
}

// There are only four clients, so submissions in one epoch often build on each other.
fn Trial.submit(edit self, count: Int) {
  for id in @submitted..@submitted + count {
    @cluster.submit(Submission { id, client: id % 4, request: requests[id % requests.size] })
  }

  @submitted += count
}

fn Trial.run(edit self, steps: Int) {
  for _ in 0..steps {
    @cluster.step()
    events = @cluster.take_events()
    @audit.watch(@cluster, events)
  }
}

fn Trial.finish(edit self) {
  while not @cluster.is_settled() {
    expect @cluster.now < 10m
    @run(1)
  }

  @audit.finish(@cluster, @submitted)
}

// Numbers the coordinator after the servers.
fn Trial.crash(edit self, node: Size, downtime: Duration) {
  @cluster.crash(if node < @cluster.servers.size { :server(node) } else { :coordinator }, downtime)
}

test "with no failures, one epoch commits everything" {
  var trial = new_trial(each(1..=4), Conditions {}, 1)
  trial.submit(40)
  trial.finish()
  expect trial.cluster.coordinator.log.outcomes == [:committed, :committed]
}

test "any two nodes can crash at any point of an epoch, briefly or for long" {
  for first in 0..4 {
    for second in 0..4 {
      for at in 0..18 {
        for downtime in [1ms, 40ms] {
          var trial = new_trial(3, Conditions {}, at)
          trial.submit(10)
          trial.run(at)
          trial.crash(first, downtime)
          trial.run(at / 2)
          trial.crash(second, downtime)
          trial.finish()
        }
      }
    }
  }
}

test "the rules hold through random crashes on a bad network" (seed: u32) {
  var rng = random.stream(seed, 1)
  conditions = Conditions {
    max_delay: Duration.from_ms(rng.between(1, 8)),
    loss_percent: rng.below(25),
    duplicate_percent: rng.below(50),
  }

  var trial = new_trial(rng.between(1, 5), conditions, seed)
  for _ in 0..30 {
    trial.submit(rng.below(4))
    trial.run(rng.below(20))
    if rng.below(5) == 0 {
      trial.crash(rng.below(trial.cluster.servers.size + 1), Duration.from_ms(rng.below(40)))
    }
  }

  trial.finish()
}
