// The terms that the safety claims use. A row, a receipt or a message is sound if it agrees with
// `history`, the coordinator's log. Once it's sound, it stays so however the log grows.
import ./epochs { Outcome, has_opened, is_committed }
import ./protocol { Message, ServerMessage, Write }
import ./records { Row }

// An epoch's work may rely on that same epoch, and on committed ones, but on no other.
pub spec fn may_rely_on(history: [Outcome], epoch: Int, other: Int) -> Bool {
  other == epoch or is_committed(history, other)
}

pub spec fn is_sound_row(history: [Outcome], epoch: Int, row: Row) -> Bool {
  if row.document() is some(document) { may_rely_on(history, epoch, document.epoch) } else { true }
}

pub spec fn is_sound_write(history: [Outcome], write: Write) -> Bool {
  has_opened(history, write.epoch) and is_sound_row(history, write.epoch.number, write.row)
}

pub spec fn is_sound_for_server(history: [Outcome], message: ServerMessage) -> Bool {
  match message {
    :order(order) => has_opened(history, order.epoch)
    :write(write) => is_sound_write(history, write)
    :submit(_) | :written(_, _) => true
  }
}

pub spec fn is_sound_message(history: [Outcome], message: Message) -> Bool {
  match message {
    :to_server(_, content) => is_sound_for_server(history, content)
    :to_coordinator(report) => report.epoch <= history.size
    :to_desk(:receipt(receipt)) => is_committed(history, receipt.epoch)
    :to_desk(:in_hand(_)) => true
  }
}

// If the message is a vote for the open epoch, this is the server that it's from.
pub spec fn voter(history: [Outcome], message: Message) -> Int? {
  :to_coordinator(report) = message else return none
  if report.status == :voted and report.epoch == history.size { report.server } else { none }
}
