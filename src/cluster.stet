// All of the nodes, joined by the simulated network and driven by one simulated clock. The nodes
// share no state: each sees only its own messages.
import random
import ./coordinator { Coordinator }
import ./desk { Desk }
import ./epochs { Outcome }
import ./network { Conditions, Network }
import ./protocol { Event, Message, Node, Outbox, Policy }
import ./records { Submission }
import ./server { Server }
import ./soundness { is_sound_message, voter }

pub const time_step = 1ms

pub type Cluster {
  pub readonly coordinator: Coordinator,
  pub readonly servers: List<Server>,
  pub readonly desk: Desk,
  pub readonly network: Network,
  pub readonly now: Duration = 0s,
  pub readonly down_until: Map<Node, Duration> = Map(),
  events: List<Event> = [],
}
  // A decision is final: no step or crash changes how an epoch ended.
  claim every method {
    (old @coordinator.log.outcomes).is_prefix_of(@coordinator.log.outcomes)
  }
  // These hold after any series of steps and crashes. safety.stet draws the spec's rules from them.
  claim @coordinator.server_count() == @servers.size
  claim every id, server in @servers {
    server.id == id and server.is_sound(@coordinator.log.outcomes)
  }
  claim every id, server in @servers {
    if @coordinator.has_vote_from(id) { server.has_voted(@coordinator.log.open.number) }
  }
  claim every packet in @network.packets.items() {
    is_truthful(@coordinator.log.outcomes, @servers, packet.message)
  }

// The message is sound, and if it's a vote for the open epoch, that vote is on the server's disk.
spec fn is_truthful(history: [Outcome], servers: [Server], message: Message) -> Bool {
  is_sound_message(history, message)
    and if voter(history, message) is some(id) {
      0 <= id < servers.size and servers[id].has_voted(history.size)
    }
}

pub fn Cluster.new(
  server_count: Size,
  policy: Policy,
  conditions: Conditions,
  take rng: random.Rng,
) -> Cluster {
  require server_count > 0

  // This is enough for a submission that just misses one epoch to commit in the next.
  receipt_wait = (policy.epoch_length + policy.resend_after * 3) * 2
  Cluster {
    coordinator: Coordinator(server_count, policy),
    servers: List.filled_by(server_count, id => Server(id, server_count, policy)),
    desk: Desk(server_count, receipt_wait),
    network: Network(conditions, rng),
  }
}

pub fn Cluster.submit(edit self, submission: Submission) { @desk.submit(submission, @now) }

// The node does nothing, and hears nothing, until it restarts with only what's on its disk. If it's
// down already, it stays down for this much longer.
pub fn Cluster.crash(edit self, node: Node, downtime: Duration) {
  @down_until.get_or_insert(node, @now) += downtime
  @events.push(:crashed(node))
}

// Moves the clock on by one step, and lets every node act.
pub fn Cluster.step(edit self) {
  @now += time_step
  for node in @down_until.filter((_, until) => until <= @now).keys() { @restart(node) }
  while @network.next_arrival(@now) is some(message) { @deliver(message) }
  @tick(:coordinator)
  for id in 0..@servers.size { @tick(:server(id)) }

  var out = Outbox {}
  @desk.tick(@now, edit out)
  @dispatch(out)
}

// Returns what has happened since the last call.
pub fn Cluster.take_events(edit self) -> List<Event> { replace(edit @events, []) }

// True if every submission has its receipt, and every node is up and at the latest boundary.
pub fn Cluster.is_settled(self) -> Bool {
  @desk.unanswered.is_empty()
    and @down_until.is_empty()
    and @servers.all(server => server.disk.epoch == @coordinator.log.open)
}

pub fn Cluster.is_up(self, node: Node) -> Bool { not @down_until.has(node) }

fn Cluster.restart(edit self, node: Node) {
  @down_until.swap_remove(node)
  var out = Outbox { events: [:restarted(node)] }
  match node {
    :coordinator => @coordinator.restart(@now, edit out)
    :server(id) => @servers[id].restart(edit out)
  }

  @dispatch(out)
}

fn Cluster.deliver(edit self, message: Message) {
  proved require is_truthful(@coordinator.log.outcomes, @servers, message)

  var out = Outbox {}
  match message {
    :to_coordinator(report) => if @is_up(:coordinator) {
      @coordinator.receive(report, @now, edit out)
    }
    :to_server(id, content) => if @is_up(:server(id)) { @servers[id].receive(content, edit out) }
    :to_desk(content) => @desk.receive(content, edit out)
  }

  @dispatch(out)
}

fn Cluster.tick(edit self, node: Node) {
  if not @is_up(node) { return }
  var out = Outbox {}
  match node {
    :coordinator => @coordinator.tick(@now, edit out)
    :server(id) => @servers[id].tick(@now, edit out)
  }

  @dispatch(out)
}

fn Cluster.dispatch(edit self, out: Outbox) {
  proved require every message in out.messages {
    is_truthful(@coordinator.log.outcomes, @servers, message)
  }

  for message in out.messages { @network.send(message, @now) }
  @events.extend(out.events)
}
