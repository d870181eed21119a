import ./epochs { Epoch, first_epoch }
import ./protocol { Message }

// Has these servers report on the open epoch, and returns what the coordinator then does.
fn Coordinator.hear(edit self, servers: [Size], status: Status, now: Duration) -> Outbox {
  var out = Outbox {}
  for server in servers {
    @receive(Report { server, epoch: @log.open.number, status }, now, edit out)
  }

  @tick(now, edit out)
  out
}

fn Coordinator.wait_until(edit self, now: Duration) -> Outbox { @hear([], :waiting, now) }

fn orders(servers: [Size], epoch: Epoch, stage: Stage) -> List<Message> {
  servers.map(server => Message.to_server(server, :order(Order { epoch, stage })))
}

// A coordinator of two servers that has asked for epoch 1's votes at 50 ms.
fn collecting_votes() -> Coordinator {
  var coordinator = Coordinator(2, Policy {})
  _ = coordinator.hear([0, 1], :working, 50ms)
  _ = coordinator.hear([0, 1], :closed, 50ms)
  coordinator
}

test "an epoch works for its slice, closes, and is committed by one round of votes" {
  var coordinator = Coordinator(2, Policy {})
  expect coordinator.wait_until(0s).messages == orders([0, 1], first_epoch, :work)
  expect coordinator.hear([0, 1], :working, 49ms) == Outbox {}
  expect coordinator.wait_until(50ms).messages == orders([0, 1], first_epoch, :close)
  expect coordinator.hear([0, 1], :closing, 51ms) == Outbox {}
  expect coordinator.hear([0, 1], :closed, 52ms).messages == orders([0, 1], first_epoch, :vote)
  expect coordinator.hear([0, 1], :voted, 54ms) == Outbox {
    messages: orders([0, 1], Epoch { number: 2, base: 1 }, :work),
    events: [:committed(1)],
  }
}

test "a repeated vote doesn't stand in for a missing one, which is asked for again" {
  var coordinator = collecting_votes()
  expect coordinator.hear([0, 0], :voted, 60ms)
    == Outbox { messages: orders([1], first_epoch, :vote) }
}

test "lost work cancels the epoch, and work resumes only when every server has rolled back" {
  var coordinator = collecting_votes()
  next = Epoch { number: 2, base: 0 }
  expect coordinator.hear([1], :lost_work, 51ms)
    == Outbox { messages: orders([0, 1], next, :roll_back), events: [:canceled(1, :lost_work(1))] }
  expect coordinator.hear([0], :waiting, 1h) == Outbox { messages: orders([1], next, :roll_back) }
  expect coordinator.hear([1], :waiting, 1h).messages == orders([0, 1], next, :work)
}

test "a silent server cancels the epoch, and its late report changes nothing" {
  var coordinator = collecting_votes(), out = Outbox {}
  expect coordinator.hear([0], :voted, 149ms).events == []
  expect coordinator.wait_until(150ms).events == [:canceled(1, :silent(1))]

  canceled = coordinator
  coordinator.receive(Report { server: 1, epoch: 1, status: each(Status.all) }, 151ms, edit out)
  expect coordinator == canceled and out == Outbox {}
}

test "a restart keeps what was committed, and cancels the open epoch" {
  var coordinator = collecting_votes(), out = Outbox {}
  _ = coordinator.hear([0, 1], :voted, 51ms)
  coordinator.restart(1s, edit out)
  expect out.events == [:canceled(2, :coordinator_restarted)]
  expect coordinator.log.open == Epoch { number: 3, base: 1 } and coordinator.stage == :roll_back
}

// Answers each order a millisecond later, for two servers that always have a repeat offender.
// Returns the kind of work that each epoch was given.
fn turns_taken(epochs: Size) -> List<Stage> {
  var coordinator = Coordinator(2, Policy { epoch_length: 9ms }), out = Outbox {}
  var turns = List<Stage>(), now = 0s
  while turns.size < epochs {
    (epoch, stage) = (coordinator.log.open.number, coordinator.stage)
    if turns.size < epoch { turns.push(stage) }
    now += 1ms
    for server in 0..2 {
      coordinator.receive(
        Report { server, epoch, status: goal(stage), has_offender: true },
        now,
        edit out,
      )
    }

    coordinator.tick(now, edit out)
  }

  turns
}

test "repeat offenders and shared work take turns, and so do the servers" {
  expect turns_taken(7) == [
    :work,
    :work_alone(0),
    :work_alone(1),
    :work_alone(0),
    :work,
    :work_alone(1),
    :work_alone(0),
  ]
}
