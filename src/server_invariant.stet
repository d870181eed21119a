// What's always true of a server, compared with the coordinator's log.
part of server

pub spec fn Batch.is_sound(self, history: [Outcome], epoch: Int) -> Bool {
  (every _, row in @table.rows { is_sound_row(history, epoch, row) })
    and (every _, receipt in @receipts { may_rely_on(history, epoch, receipt.epoch) })
}

pub spec fn Server.has_voted(self, number: Int) -> Bool {
  @disk.epoch.number == number and @disk.voted_for is not none
}

// The server has merged exactly the committed epochs up to its boundary, and has voted for any
// later one.
pub spec fn Server.follows(self, history: [Outcome]) -> Bool {
  has_opened(history, @disk.epoch)
    and (every number in @disk.merged_epochs {
      is_committed(history, number) and number <= @disk.epoch.base
    })
    and every number in 0..history.size {
      if is_committed(history, number) { @disk.merged_epochs.has(number) or @has_voted(number) }
    }
}

pub spec fn Server.is_sound(self, history: [Outcome]) -> Bool {
  @follows(history)
    and @disk.committed.is_sound(history, @disk.epoch.base)
    and @memory.batch.is_sound(history, @disk.epoch.number)
    and (every _, pending in @memory.pending_writes { is_sound_write(history, pending.write) })
    and match @disk.voted_for {
      some(batch) => batch.is_sound(history, @disk.epoch.number)
      none => @memory.status != :voted
    }
}

// The messages are sound, and any vote among them is backed by this server's disk.
pub spec fn Server.stands_by(self, history: [Outcome], out: Outbox) -> Bool {
  every message in out.messages {
    is_sound_message(history, message)
      and if voter(history, message) is some(id) { id == @id and @has_voted(history.size) }
  }
}

// A sound server stays sound, says only what it can stand by, and keeps its vote for the open
// epoch.
pub spec fn is_sound_step(
  history: [Outcome],
  before: Server,
  out_before: Outbox,
  after: Server,
  out: Outbox,
) -> Bool {
  if before.is_sound(history) and before.stands_by(history, out_before) {
    after.is_sound(history)
      and after.stands_by(history, out)
      and (after.has_voted(history.size) or not before.has_voted(history.size))
  }
}
