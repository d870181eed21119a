// The coordinator's rules: lead the servers through each epoch's stages, and then commit the epoch
// if all of them vote for it. Times are measured from the start of the run.
import ./epochs { EpochLog, Outcome }
import ./protocol { CancelReason, Order, Outbox, Policy, Report, Stage, Status }

// What the coordinator knows about one server in the current stage.
data Peer { has_finished: Bool = false, has_offender: Bool = false, silent_since: Duration }

pub type Coordinator {
  policy: Policy,
  pub readonly log: EpochLog,  // This is on disk, and the fields below it are in memory.
  pub readonly stage: Stage = :work,
  stage_began: Duration = 0s,
  next_send: Duration = 0s,
  peers: List<Peer>,
  next_solo_server: Size = 0,
  // This is none from when a shared epoch begins until it commits.
  solo_turn_ends: Duration? = none,
}

pub spec fn Coordinator.server_count(self) -> Int { @peers.size }

pub spec fn Coordinator.has_vote_from(self, server: Int) -> Bool {
  @stage == :vote and 0 <= server < @peers.size and @peers[server].has_finished
}

// The log has gained just this outcome, and no vote carries over to the next epoch.
pub spec fn Coordinator.has_decided(self, before: Coordinator, outcome: Outcome) -> Bool {
  @log.outcomes == before.log.outcomes + [outcome] and @stage != :vote
}

pub fn Coordinator.new(server_count: Size, policy: Policy) -> Coordinator {
  Coordinator {
    policy,
    log: EpochLog(),
    peers: List.filled(server_count, Peer { silent_since: 0s }),
  }
}

table goal(stage: Stage) -> Status {
  :roll_back              => :waiting
  :work or :work_alone(_) => :working
  :close                  => :closed
  :vote                   => :voted
}

pub fn Coordinator.receive(edit self, report: Report, now: Duration, edit out: Outbox) {
  claim @server_count() == old @server_count()

  // A report of lost work always cancels the open epoch, and no other report decides anything.
  claim if report.status == :lost_work and report.epoch == old @log.open.number {
    @has_decided(old self, :canceled)
  } else {
    @log == old @log
  }

  // Only a server's own vote for the open epoch is counted.
  claim every server in 0..@server_count() {
    if @has_vote_from(server) and not (old self).has_vote_from(server) {
      report.server == server and report.status == :voted and report.epoch == @log.open.number
    }
  }

  if report.epoch != @log.open.number { return }
  if report.status == :lost_work { return @cancel(:lost_work(report.server), now, edit out) }

  edit peer = @peers[report.server]
  peer.silent_since = now
  if report.status == goal(@stage) {
    peer.has_finished = true
    peer.has_offender = report.has_offender
  }
}

pub fn Coordinator.tick(edit self, now: Duration, edit out: Outbox) {
  claim @server_count() == old @server_count()

  // An epoch is committed exactly when every server's vote is in.
  claim if every server in 0..@server_count() { (old self).has_vote_from(server) }
      and old @stage == :vote {
    @has_decided(old self, :committed)
  } else {
    @log == old @log or @has_decided(old self, :canceled)
  }

  claim every server in 0..@server_count() {
    if @has_vote_from(server) { (old self).has_vote_from(server) }
  }

  claim every message in out.messages {
    (old out.messages).has(message)
      or (message is :to_server(_, :order(order)) and order.epoch == @log.open)
  }

  if @peers.all(peer => peer.has_finished) {
    @advance(now, edit out)
  } else if @silent_server(now) is some(server) {
    @cancel(:silent(server), now, edit out)
  }

  if now >= @next_send { @send_orders(now, edit out) }
}

// The votes were only in memory, so the open epoch can't be committed.
pub fn Coordinator.restart(edit self, now: Duration, edit out: Outbox) {
  claim @has_decided(old self, :canceled) and @server_count() == old @server_count()

  self = Coordinator { ..Coordinator(@peers.size, @policy), log: @log }
  @cancel(:coordinator_restarted, now, edit out)
}

// A rollback waits as long as it takes, since no epoch could commit without the missing server.
fn Coordinator.silent_server(self, now: Duration) -> Size? {
  if @stage == :roll_back { return none }
  @peers.find_where(
    peer => not peer.has_finished and now - peer.silent_since >= @policy.silence_limit
  )
}

fn Coordinator.advance(edit self, now: Duration, edit out: Outbox) {
  match @stage {
    :roll_back => @begin_shared_work(now)
    :work => if now - @stage_began >= @policy.epoch_length { @begin(:close, now) }
    :work_alone(_) => @begin(:close, now)
    :close => @begin(:vote, now)
    :vote => {
      out.events.push(:committed(@log.open.number))
      @log.decide(:committed)
      @begin_next_work(now)
    }
  }
}

// After each shared epoch, repeat offenders get one slice of time for epochs of their own, and the
// servers take turns. So neither kind of work can starve the other.
fn Coordinator.begin_next_work(edit self, now: Duration) {
  turn_ends = @solo_turn_ends else (now + @policy.epoch_length)
  if now < turn_ends and @server_with_offender() is some(server) {
    @solo_turn_ends = turn_ends
    @next_solo_server = server + 1
    @begin(:work_alone(server), now)
  } else {
    @begin_shared_work(now)
  }
}

fn Coordinator.begin_shared_work(edit self, now: Duration) {
  @solo_turn_ends = none
  @begin(:work, now)
}

fn Coordinator.server_with_offender(self) -> Size? {
  for offset in 0..@peers.size {
    server = (@next_solo_server + offset) % @peers.size
    if @peers[server].has_offender { return server }
  }

  none
}

fn Coordinator.cancel(edit self, reason: CancelReason, now: Duration, edit out: Outbox) {
  out.events.push(:canceled(@log.open.number, reason))
  @log.decide(:canceled)
  @begin(:roll_back, now)
}

fn Coordinator.begin(edit self, stage: Stage, now: Duration) {
  @stage = stage
  @stage_began = now
  @next_send = now
  @peers = List.filled(@peers.size, Peer { silent_since: now })
}

fn Coordinator.send_orders(edit self, now: Duration, edit out: Outbox) {
  order = Order { epoch: @log.open, stage: @stage }
  for server, peer in @peers {
    if not peer.has_finished { out.messages.push(:to_server(server, :order(order))) }
  }

  @next_send = now + @policy.resend_after
}
