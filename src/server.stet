// An intake server's rules. It runs submissions with no vote of their own, and keeps their rows and
// receipts in a batch, apart from what's committed. The batch is committed or dropped as a whole.
import ./epochs { Epoch, first_epoch }
import ./inbox { Inbox }
import ./protocol { Order, Outbox, Policy, Receipt, Report, ServerMessage, Status, Write }
import ./records { EpochNumber, Row, RowKey, ServerId, Submission, SubmissionId, Table }

pub data Batch { table: Table = Table(), receipts: Map<SubmissionId, Receipt> = Map() }

// What survives a crash. Each of a server's steps changes it atomically.
pub data Disk {
  epoch: Epoch = first_epoch,
  committed: Batch = Batch {},  // The work of every committed epoch, up to `epoch.base`.
  voted_for: Batch? = none,     // This epoch's work, once the server has voted.
}

data PendingWrite { owner: ServerId, write: Write, next_send: Duration = 0s }

// What a crash destroys.
data Memory {
  status: Status = :waiting,
  inbox: Inbox = Inbox(),
  batch: Batch = Batch {},
  writes_sent: Size = 0,
  pending_writes: Map<Size, PendingWrite> = Map(),
}

pub type Server {
  pub readonly id: ServerId,
  server_count: Size,
  policy: Policy,
  pub readonly disk: Disk = Disk {},
  memory: Memory = Memory {},
}

pub fn Server.new(id: ServerId, server_count: Size, policy: Policy) -> Server {
  Server { id, server_count, policy }
}

pub fn Server.receive(edit self, message: ServerMessage, edit out: Outbox) {
  match message {
    :submit(submission) => @accept(submission, edit out)
    :order(order) => @obey(order, edit out)
    :write(write) => @store(write, edit out)
    :written(epoch, sequence) => @confirm_write(epoch, sequence, edit out)
  }
}

pub fn Server.tick(edit self, now: Duration, edit out: Outbox) {
  if @memory.status == :working {
    for submission in @memory.inbox.take_ready() { @run(submission, edit out) }
  }

  @send_writes(now, edit out)
}

// A server that hasn't voted may have lost rows that others rely on, so it now never will.
pub fn Server.restart(edit self, edit out: Outbox) {
  @memory = Memory { status: if @disk.voted_for is none { :lost_work } else { :voted } }
  @report(edit out)
}

// A submission is sent until its receipt arrives, so this one may have run already.
fn Server.accept(edit self, submission: Submission, edit out: Outbox) {
  if @disk.committed.receipts.get(submission.id) is some(receipt) {
    out.messages.push(:to_desk(receipt))
  } else if not @holds_receipt(submission.id) {
    @memory.inbox.add(submission)
  }
}

fn Server.holds_receipt(self, id: SubmissionId) -> Bool {
  @memory.batch.receipts.has(id) or (@disk.voted_for is some(batch) and batch.receipts.has(id))
}

fn Server.run(edit self, submission: Submission, edit out: Outbox) {
  epoch = @disk.epoch.number
  change = submission.change(@latest_row(:profile(submission.client)), epoch)
  for row in change.rows { @route(row) }
  @memory.batch.receipts[submission.id] = Receipt { submission, epoch, revision: change.revision }
  out.events.push(:started(@id, epoch, submission))
}

// A submission may build on its own epoch's uncommitted work, since the two share one fate.
fn Server.latest_row(self, key: RowKey) -> Row? {
  @memory.batch.table.get(key) else @disk.committed.table.get(key)
}

fn Server.route(edit self, row: Row) {
  owner = row.key().owner(@server_count)
  if owner == @id { return @memory.batch.table.put(row) }

  write = Write { sender: @id, epoch: @disk.epoch, sequence: @memory.writes_sent, row }
  @memory.pending_writes[write.sequence] = PendingWrite { owner, write }
  @memory.writes_sent += 1
}

fn Server.send_writes(edit self, now: Duration, edit out: Outbox) {
  for _, edit pending in @memory.pending_writes {
    if now < pending.next_send { continue }
    out.messages.push(:to_server(pending.owner, :write(pending.write)))
    pending.next_send = now + @policy.resend_after
  }
}

fn Server.store(edit self, write: Write, edit out: Outbox) {
  @catch_up(write.epoch, edit out)
  if write.epoch != @disk.epoch or @memory.status is :voted | :lost_work { return }
  @memory.batch.table.put(write.row)
  out.messages.push(:to_server(write.sender, :written(write.epoch.number, write.sequence)))
}

fn Server.confirm_write(edit self, epoch: EpochNumber, sequence: Size, edit out: Outbox) {
  if epoch != @disk.epoch.number { return }
  @memory.pending_writes.swap_remove(sequence)
  if @memory.status == :closing and @memory.pending_writes.is_empty() {
    @memory.status = :closed
    @report(edit out)
  }
}

fn Server.obey(edit self, order: Order, edit out: Outbox) {
  @catch_up(order.epoch, edit out)
  if order.epoch != @disk.epoch { return }
  match (order.stage, @memory.status) {
    (:work, :waiting) => @memory.status = :working
    (:close, :working) => {
      @memory.status = if @memory.pending_writes.is_empty() { :closed } else { :closing }
    }
    (:vote, :closed) => @vote(edit out)
    else => {}  // There's nothing more to do for this order but answer it.
  }

  @report(edit out)
}

fn Server.vote(edit self, edit out: Outbox) {
  @disk.voted_for = replace(edit @memory.batch, Batch {})
  @memory.status = :voted
  out.events.push(:voted(@id, @disk.epoch.number))
}

fn Server.report(self, edit out: Outbox) {
  report = Report { server: @id, epoch: @disk.epoch.number, status: @memory.status }
  out.messages.push(:to_coordinator(report))
}

// Moves on if `epoch` is later than the server's own. No epoch in between can have been committed
// without this server's vote, so the base tells it all that it missed.
fn Server.catch_up(edit self, epoch: Epoch, edit out: Outbox) {
  if epoch.number <= @disk.epoch.number { return }
  voted_for = @disk.voted_for.take()
  if epoch.base == @disk.epoch.number {
    batch = voted_for else panic("an epoch was committed without this server's vote")
    commit(batch, edit @disk.committed, edit out)
  } else {
    batch = voted_for else @memory.batch
    for _, receipt in batch.receipts { @memory.inbox.add(receipt.submission) }
    out.events.push(:rolled_back(@id, @disk.epoch.base))
  }

  @disk.epoch = epoch
  @memory = Memory { inbox: replace(edit @memory.inbox, Inbox()) }
}

// Adds a batch to what's committed, and releases its receipts.
fn commit(batch: Batch, edit committed: Batch, edit out: Outbox) {
  committed.table.put_all(batch.table)
  for id, receipt in batch.receipts {
    committed.receipts[id] = receipt
    out.messages.push(:to_desk(receipt))
  }
}
