import ./audit { Audit }

const calm = Scenario {
  servers: 3,
  epoch_length: 20ms,
  load: Load { submissions: 60, oversized: 0, clients: 6, per_second: 500 },
  conditions: Conditions {},
  crashes: 0,
  seed: 1,
}

fn audited_events(scenario: Scenario) -> List<Event> {
  var simulation = Simulation(scenario), audit = Audit(), events = List<Event>()
  while not simulation.is_finished() {
    expect simulation.cluster.now < 1h
    latest = simulation.step()
    audit.watch(simulation.cluster, latest)
    events.extend(latest)
  }

  audit.finish(simulation.cluster, scenario.load.submissions)
  events
}

test "with no crashes, nothing is canceled, even if most messages are lost" {
  conditions = Conditions { loss_percent: each(0, 20, 80), duplicate_percent: 10 }
  expect not audited_events(Scenario { ..calm, conditions }).any(event => event is :canceled(_, _))
}

test "an oversized upload crashes its server twice, and then succeeds alone" {
  load = Load { ..calm.load, oversized: 1, per_second: 1_000_000 }
  events = audited_events(Scenario { ..calm, servers: 1, load, seed: each(1..=5) })
  var culprits = List<Int>(), ran_alone = List<Int>()
  for event in events {
    if event is :ran_out_of_memory(_, id) { culprits.push(id) }
    if event is :started(attempt) and attempt.is_alone { ran_alone.push(attempt.submission.id) }
  }

  expect culprits.size == 2 and ran_alone.count(id => id == culprits[0]) == 1
  expect ran_alone.size <= 8  // Only an eighth of the 60 were retried beside it.
}

test "the same seed gives the same run, and another gives another" {
  scenario = Scenario { ..calm, crashes: 2 }
  expect audited_events(scenario) == audited_events(scenario)
  expect audited_events(scenario) != audited_events(Scenario { ..scenario, seed: 2 })
}

test "every random scenario keeps the rules, and has the crashes that it asked for" (seed: Int) {
  var rng = random.new(seed)
  submissions = rng.below(60)
  scenario = Scenario {
    servers: rng.between(1, 6),
    epoch_length: Duration.from_ms(rng.between(1, 40)),
    load: Load {
      submissions,
      oversized: rng.between(0, submissions) / rng.between(1, 10),
      clients: rng.between(1, 8),
      per_second: rng.between(30, 1000),
    },
    conditions: Conditions {
      max_delay: Duration.from_ms(rng.between(1, 10)),
      loss_percent: rng.below(40),
      duplicate_percent: rng.below(101),
    },
    crashes: rng.below(8),
    seed,
  }

  events = audited_events(scenario)
  overloads = events.count(event => event is :ran_out_of_memory(_, _))
  expect overloads <= 2 * scenario.load.oversized
  expect events.count(event => event is :crashed(_)) == scenario.crashes + overloads
}
