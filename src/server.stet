// An intake server's rules. It runs submissions with no vote of their own, and keeps their rows and
// receipts in a batch, apart from what's committed. The batch is committed or dropped as a whole.
import ./epochs { Epoch, Outcome, first_epoch, has_opened, is_committed }
import ./inbox { Inbox }
import ./protocol { Attempt, Order, Outbox, Policy, Receipt, Report, ServerMessage, Status, Write }
import ./records { EpochNumber, Row, RowKey, ServerId, Submission, SubmissionId, Table }
import ./soundness {
  is_sound_for_server, is_sound_message, is_sound_row, is_sound_write, may_rely_on, voter,
}

part server_invariant

pub data Batch { table: Table = Table(), receipts: Map<SubmissionId, Receipt> = Map() }

// What survives a crash. Each of a server's steps changes it atomically.
pub data Disk {
  epoch: Epoch = first_epoch,
  committed: Batch = Batch {},  // The work of every committed epoch, up to `epoch.base`.
  voted_for: Batch? = none,     // This epoch's work, once the server has voted.
  // How often each uncommitted submission has been started. It's noted first, and is never rolled
  // back, so a submission that crashes the server is still counted.
  attempts: Map<SubmissionId, Int> = Map(),
  merged_epochs: ProofOnly<List<EpochNumber>> = proof_only([0]),  // Those that are in `committed`.
}

data PendingWrite { owner: ServerId, write: Write, next_send: Duration = 0s }

// What a crash destroys.
data Memory {
  status: Status = :waiting,
  is_shared_epoch: Bool = false,
  inbox: Inbox = Inbox(),
  batch: Batch = Batch {},
  writes_sent: Size = 0,
  pending_writes: Map<Size, PendingWrite> = Map(),
}

pub type Server {
  pub readonly id: ServerId,
  server_count: Size,
  policy: Policy,
  pub readonly disk: Disk = Disk {},
  memory: Memory = Memory {},
}
  claim every method { @id == old @id }
  // Committed rows and receipts change only when an epoch is merged, so never in a rollback.
  claim every method {
    @disk.merged_epochs.size > old @disk.merged_epochs.size
      or (@disk.merged_epochs == old @disk.merged_epochs
        and identical(@disk.committed, old @disk.committed))
  }

pub fn Server.new(id: ServerId, server_count: Size, policy: Policy) -> Server {
  Server { id, server_count, policy }
}

pub fn Server.receive(edit self, message: ServerMessage, edit out: Outbox) {
  claim every history: List<Outcome> {
    if is_sound_for_server(history, message) {
      is_sound_step(history, old self, old out, self, out)
    }
  }

  match message {
    :submit(submission) => @accept(submission, edit out)
    :order(order) => @obey(order, edit out)
    :write(write) => @store(write, edit out)
    :written(epoch, sequence) => @confirm_write(epoch, sequence, edit out)
  }
}

pub fn Server.tick(edit self, now: Duration, edit out: Outbox) {
  claim every history: List<Outcome> { is_sound_step(history, old self, old out, self, out) }

  if @memory.status == :working and @memory.is_shared_epoch {
    for submission in @memory.inbox.take_ready() {
      invariant every history: List<Outcome> {
        is_sound_step(history, old self, old out, self, out)
      }

      @run(submission, edit out)
    }
  }

  @send_writes(now, edit out)
}

// A server that hasn't voted may have lost rows that others rely on, so it now never will.
pub fn Server.restart(edit self, edit out: Outbox) {
  claim every history: List<Outcome> { is_sound_step(history, old self, old out, self, out) }

  claim identical(@disk, old @disk)
  claim @disk.voted_for is not none or @memory.status == :lost_work

  @memory = Memory { status: if @disk.voted_for is none { :lost_work } else { :voted } }
  @report(edit out)
}

// A submission is sent until its receipt arrives, so this one may have run already.
fn Server.accept(edit self, submission: Submission, edit out: Outbox) {
  claim every history: List<Outcome> { is_sound_step(history, old self, old out, self, out) }

  if @disk.committed.receipts.get(submission.id) is some(receipt) {
    out.messages.push(:to_desk(:receipt(receipt)))
  } else if @holds_receipt(submission.id) or @memory.inbox.has(submission.id) {
    out.messages.push(:to_desk(:in_hand(submission.id)))
  } else {
    @enqueue(submission)
  }
}

fn Server.enqueue(edit self, submission: Submission) {
  @memory.inbox.add(submission, @attempts_at(submission.id))
}

fn Server.attempts_at(self, id: SubmissionId) -> Int { @disk.attempts.get(id) else 0 }

fn Server.holds_receipt(self, id: SubmissionId) -> Bool {
  @memory.batch.receipts.has(id) or (@disk.voted_for is some(batch) and batch.receipts.has(id))
}

fn Server.run(edit self, submission: Submission, edit out: Outbox) {
  claim every history: List<Outcome> { is_sound_step(history, old self, old out, self, out) }

  // Receipts and new documents carry the number of the epoch that they were really made in.
  claim @memory.batch.receipts.get(submission.id) is some(receipt)
    and receipt.epoch == @disk.epoch.number
  claim before Submission.change(_, _, made_in) { made_in == old @disk.epoch.number }

  epoch = @disk.epoch.number
  cancels = @attempts_at(submission.id)
  @disk.attempts.increment(submission.id)

  change = submission.change(@latest_row(:profile(submission.client)), epoch)
  for row in change.rows {
    invariant every history: List<Outcome> { is_sound_step(history, old self, old out, self, out) }

    @route(row)
  }

  @memory.batch.receipts[submission.id] = Receipt { submission, epoch, revision: change.revision }

  out.events.push(:started(Attempt {
    server: @id,
    epoch,
    submission,
    cancels,
    is_alone: not @memory.is_shared_epoch,
    servers_changed: change.servers_changed(@server_count),
  }))
}

// A submission may build on its own epoch's uncommitted work, since the two share one fate.
fn Server.latest_row(self, key: RowKey) -> Row? {
  @memory.batch.table.get(key) else @disk.committed.table.get(key)
}

fn Server.route(edit self, row: Row) {
  claim every history: List<Outcome> {
    if (old self).is_sound(history) and is_sound_row(history, @disk.epoch.number, row) {
      @is_sound(history)
    }
  }

  owner = row.key().owner(@server_count)
  if owner == @id { return @memory.batch.table.put(row) }

  write = Write { sender: @id, epoch: @disk.epoch, sequence: @memory.writes_sent, row }
  @memory.pending_writes[write.sequence] = PendingWrite { owner, write }
  @memory.writes_sent += 1
}

fn Server.send_writes(edit self, now: Duration, edit out: Outbox) {
  claim every history: List<Outcome> { is_sound_step(history, old self, old out, self, out) }

  for _, edit pending in @memory.pending_writes {
    if now < pending.next_send { continue }
    out.messages.push(:to_server(pending.owner, :write(pending.write)))
    pending.next_send = now + @policy.resend_after
  }
}

fn Server.store(edit self, write: Write, edit out: Outbox) {
  claim every history: List<Outcome> {
    if is_sound_write(history, write) { is_sound_step(history, old self, old out, self, out) }
  }

  @catch_up(write.epoch, edit out)
  if write.epoch != @disk.epoch or @memory.status is :voted | :lost_work { return }
  @memory.batch.table.put(write.row)
  out.messages.push(:to_server(write.sender, :written(write.epoch.number, write.sequence)))
}

fn Server.confirm_write(edit self, epoch: EpochNumber, sequence: Size, edit out: Outbox) {
  claim every history: List<Outcome> { is_sound_step(history, old self, old out, self, out) }

  if epoch != @disk.epoch.number { return }
  @memory.pending_writes.swap_remove(sequence)
  if @memory.status == :closing and @memory.pending_writes.is_empty() {
    @memory.status = :closed
    @report(edit out)
  }
}

fn Server.obey(edit self, order: Order, edit out: Outbox) {
  claim every history: List<Outcome> {
    if has_opened(history, order.epoch) { is_sound_step(history, old self, old out, self, out) }
  }

  @catch_up(order.epoch, edit out)
  if order.epoch != @disk.epoch { return }
  match (order.stage, @memory.status) {
    (:work, :waiting) => {
      @memory.status = :working
      @memory.is_shared_epoch = true
      @memory.inbox.release_retries()
    }
    (:work_alone(chosen), :waiting) => {
      @memory.status = :working
      if chosen == @id and @memory.inbox.take_offender() is some(offender) {
        @run(offender, edit out)
      }
    }
    (:close, :working) => {
      @memory.status = if @memory.pending_writes.is_empty() { :closed } else { :closing }
    }
    (:vote, :closed) => @vote(edit out)
    else => {}  // There's nothing more to do for this order but answer it.
  }

  @report(edit out)
}

fn Server.vote(edit self, edit out: Outbox) {
  claim every history: List<Outcome> { is_sound_step(history, old self, old out, self, out) }

  @disk.voted_for = replace(edit @memory.batch, Batch {})
  @memory.status = :voted
  out.events.push(:voted(@id, @disk.epoch.number))
}

fn Server.report(self, edit out: Outbox) {
  report = Report {
    server: @id,
    epoch: @disk.epoch.number,
    status: @memory.status,
    has_offender: @memory.inbox.has_offender(),
  }

  out.messages.push(:to_coordinator(report))
}

// Moves on if `epoch` is later than the server's own. No epoch in between can have been committed
// without this server's vote, so the base tells it all that it missed.
fn Server.catch_up(edit self, epoch: Epoch, edit out: Outbox) {
  claim every history: List<Outcome> {
    if has_opened(history, epoch) { is_sound_step(history, old self, old out, self, out) }
  }

  // No uncommitted row, receipt or write is carried into the new epoch.
  claim if epoch.number > old @disk.epoch.number {
    @disk.epoch == epoch
      and @disk.voted_for is none
      and @memory.batch.table.rows.is_empty()
      and @memory.batch.receipts.is_empty()
      and @memory.pending_writes.is_empty()
  }

  if epoch.number <= @disk.epoch.number { return }
  voted_for = @disk.voted_for.take()
  if epoch.base == @disk.epoch.number {
    batch = voted_for else panic("an epoch was committed without this server's vote")
    @disk.commit(batch, edit out)
  } else {
    @retry(voted_for else @memory.batch)
  }

  if epoch.follows_a_cancel() { out.events.push(:rolled_back(@id, epoch.base)) }
  @disk.epoch = epoch
  @memory = Memory { inbox: replace(edit @memory.inbox, Inbox()) }
}

fn Server.retry(edit self, batch: Batch) {
  claim identical(self, Server {
    ..old self,
    memory: Memory { ..old @memory, inbox: @memory.inbox },
  })

  for _, receipt in batch.receipts { @enqueue(receipt.submission) }
}

// Adds a batch to what's committed, and releases its receipts.
fn Disk.commit(edit self, batch: Batch, edit out: Outbox) {
  claim @merged_epochs == old @merged_epochs + [@epoch.number]
  claim every history: List<Outcome> {
    if (old @committed).is_sound(history, @epoch.number)
        and batch.is_sound(history, @epoch.number) {
      @committed.is_sound(history, @epoch.number)
    }
  }

  claim every message in out.messages {
    (old out.messages).has(message)
      or any _, receipt in batch.receipts { message == :to_desk(:receipt(receipt)) }
  }

  @merged_epochs = proof_only(@merged_epochs + [@epoch.number])
  @committed.table.put_all(batch.table)
  for id, receipt in batch.receipts {
    @committed.receipts[id] = receipt
    @attempts.swap_remove(id)
    out.messages.push(:to_desk(:receipt(receipt)))
  }
}
