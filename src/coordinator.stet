// The coordinator's rules: lead the servers through each epoch's stages, and then commit the epoch
// if all of them vote for it. Times are measured from the start of the run.
import ./epochs { EpochLog }
import ./protocol { CancelReason, Order, Outbox, Policy, Report, Stage, Status }

// What the coordinator knows about one server in the current stage.
data Peer { has_finished: Bool = false, silent_since: Duration }

pub type Coordinator {
  policy: Policy,
  pub readonly log: EpochLog,  // This is on disk, and the fields below it are in memory.
  pub readonly stage: Stage = :work,
  stage_began: Duration = 0s,
  next_send: Duration = 0s,
  peers: List<Peer>,
}

pub fn Coordinator.new(server_count: Size, policy: Policy) -> Coordinator {
  Coordinator {
    policy,
    log: EpochLog(),
    peers: List.filled(server_count, Peer { silent_since: 0s }),
  }
}

table goal(stage: Stage) -> Status {
  :roll_back => :waiting
  :work      => :working
  :close     => :closed
  :vote      => :voted
}

pub fn Coordinator.receive(edit self, report: Report, now: Duration, edit out: Outbox) {
  if report.epoch != @log.open.number { return }
  if report.status == :lost_work { return @cancel(:lost_work(report.server), now, edit out) }

  edit peer = @peers[report.server]
  peer.silent_since = now
  if report.status == goal(@stage) { peer.has_finished = true }
}

pub fn Coordinator.tick(edit self, now: Duration, edit out: Outbox) {
  if @peers.all(peer => peer.has_finished) {
    @advance(now, edit out)
  } else if @silent_server(now) is some(server) {
    @cancel(:silent(server), now, edit out)
  }

  if now >= @next_send { @send_orders(now, edit out) }
}

// The votes were only in memory, so the open epoch can't be committed.
pub fn Coordinator.restart(edit self, now: Duration, edit out: Outbox) {
  self = Coordinator { ..Coordinator(@peers.size, @policy), log: @log }
  @cancel(:coordinator_restarted, now, edit out)
}

// A rollback waits as long as it takes, since no epoch could commit without the missing server.
fn Coordinator.silent_server(self, now: Duration) -> Size? {
  if @stage == :roll_back { return none }
  @peers.find_where(
    peer => not peer.has_finished and now - peer.silent_since >= @policy.silence_limit
  )
}

fn Coordinator.advance(edit self, now: Duration, edit out: Outbox) {
  match @stage {
    :roll_back => @begin(:work, now)
    :work => if now - @stage_began >= @policy.epoch_length { @begin(:close, now) }
    :close => @begin(:vote, now)
    :vote => {
      out.events.push(:committed(@log.open.number))
      @log.decide(:committed)
      @begin(:work, now)
    }
  }
}

fn Coordinator.cancel(edit self, reason: CancelReason, now: Duration, edit out: Outbox) {
  out.events.push(:canceled(@log.open.number, reason))
  @log.decide(:canceled)
  @begin(:roll_back, now)
}

fn Coordinator.begin(edit self, stage: Stage, now: Duration) {
  @stage = stage
  @stage_began = now
  @next_send = now
  @peers = List.filled(@peers.size, Peer { silent_since: now })
}

fn Coordinator.send_orders(edit self, now: Duration, edit out: Outbox) {
  order = Order { epoch: @log.open, stage: @stage }
  for server, peer in @peers {
    if not peer.has_finished { out.messages.push(:to_server(server, :order(order))) }
  }

  @next_send = now + @policy.resend_after
}
