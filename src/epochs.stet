// Epochs, and the coordinator's log of how each one ended. That log alone decides whether an epoch
// is committed.
import ./records { EpochNumber }

// `base` is the boundary that the epoch starts from: the last one that was committed before it.
pub data Epoch { number: EpochNumber, base: EpochNumber }

pub fn Epoch.follows_a_cancel(self) -> Bool { @number - 1 != @base }

// Epoch 0 stands for the empty tables that every server starts with, and counts as committed.
pub const first_epoch = Epoch { number: 1, base: 0 }

pub type Outcome = committed | canceled

// `outcomes` is indexed by epoch. A canceled epoch's number is never used again, so a message that
// outlives it can't be mistaken for a new one.
pub type EpochLog { pub readonly outcomes: List<Outcome>, pub readonly open: Epoch }
  claim @open.number == @outcomes.size and has_opened(@outcomes, @open)

// In the claims, a `history` is the log's outcomes. The servers never see it.
pub spec fn is_committed(history: [Outcome], number: Int) -> Bool {
  0 <= number < history.size and history[number] == :committed
}

// The coordinator has opened this epoch, and its base really is the last commit before it.
pub spec fn has_opened(history: [Outcome], epoch: Epoch) -> Bool {
  epoch.base < epoch.number <= history.size
    and is_committed(history, epoch.base)
    and every number in epoch.base + 1..epoch.number { not is_committed(history, number) }
}

pub fn EpochLog.new() -> EpochLog { EpochLog { outcomes: [:committed], open: first_epoch } }

// Ends the open epoch, and opens the next.
pub fn EpochLog.decide(edit self, outcome: Outcome) {
  claim @outcomes == old @outcomes + [outcome]

  base = if outcome == :committed { @open.number } else { @open.base }
  @outcomes.push(outcome)
  @open = Epoch { number: @outcomes.size, base }
}

test "an epoch starts from the last one that was committed" {
  var log = EpochLog()
  for outcome in [Outcome.committed, :canceled, :canceled] { log.decide(outcome) }
  expect log.open == Epoch { number: 4, base: 1 }
  expect log.outcomes == [:committed, :committed, :canceled, :canceled]
}
