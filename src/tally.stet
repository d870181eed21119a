// Adds up a run's receipts, redone work and votes.
import ./protocol { Attempt, Event }
import ./records { EpochNumber }

pub data EpochWork { submissions: Size = 0, separate_votes: Size = 0, is_solo: Bool = false }

pub data Tally {
  receipts: Size = 0,
  committed_epochs: Size = 0,
  solo_epochs: Size = 0,  // These are among the committed ones.
  canceled_epochs: Size = 0,
  crashes: Size = 0,
  redone_submissions: Size = 0,
  extra_runs: Size = 0,
  votes: Size = 0,  // This includes the votes for epochs that were empty, or were then canceled.
  separate_votes: Size = 0,  // What the committed submissions would have taken one at a time.
  uncommitted: Map<EpochNumber, EpochWork> = Map(),
}

// A two-phase commit takes a vote from each server that it changes, but one server needs no vote.
fn votes_by_itself(attempt: Attempt) -> Size {
  if attempt.servers_changed > 1 { attempt.servers_changed } else { 0 }
}

// This is negative if the load is too light for batches to pay.
pub fn Tally.votes_saved(self) -> Int { @separate_votes - @votes }

pub fn Tally.work_in(self, epoch: EpochNumber) -> EpochWork {
  @uncommitted.get(epoch) else EpochWork {}
}

pub fn Tally.add(edit self, event: Event) {
  match event {
    :started(attempt) => @add_attempt(attempt)
    :voted(_, _) => @votes += 1
    :committed(epoch) => @add_commit(epoch)
    :canceled(_, _) => @canceled_epochs += 1
    :received(_) => @receipts += 1
    :crashed(_) => @crashes += 1
    :rolled_back(_, _) | :ran_out_of_memory(_, _) | :restarted(_) => {}
  }
}

fn Tally.add_attempt(edit self, attempt: Attempt) {
  if attempt.cancels == 1 { @redone_submissions += 1 }
  if attempt.cancels > 0 { @extra_runs += 1 }

  edit work = @uncommitted.get_or_insert(attempt.epoch, EpochWork {})
  work.submissions += 1
  work.separate_votes += votes_by_itself(attempt)
  work.is_solo = attempt.is_alone
}

fn Tally.add_commit(edit self, epoch: EpochNumber) {
  work = @work_in(epoch)
  @uncommitted.swap_remove(epoch)
  @committed_epochs += 1
  if work.is_solo { @solo_epochs += 1 }
  @separate_votes += work.separate_votes
}
