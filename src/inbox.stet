// The submissions that are waiting to run on one server, and the rule for when each may.
import ./records { Submission, SubmissionId }

// A submission that has been in this many canceled epochs is a repeat offender.
pub const offender_cancels = 2

// First retries are dealt out over this many shared epochs. If they stayed together, one that
// caused the crash would turn all the rest into repeat offenders.
const retry_spread = 8

pub type Inbox {
  ids: Set<SubmissionId> = Set(),
  ready: List<Submission> = [],
  retries: List<Submission> = [],
  retries_per_epoch: Size = 0,
  offenders: Deque<Submission> = Deque(),
}

pub fn Inbox.new() -> Inbox { Inbox {} }

pub fn Inbox.has(self, id: SubmissionId) -> Bool { @ids.has(id) }

// `cancels` counts the canceled epochs that it has run in. Does nothing if it's already waiting.
pub fn Inbox.add(edit self, submission: Submission, cancels: Int) {
  if @has(submission.id) { return }
  @ids.add(submission.id)
  if cancels >= offender_cancels {
    @offenders.push_back(submission)
  } else if cancels > 0 {
    @retries.push(submission)
    @retries_per_epoch = @retries.size.ceil_div(retry_spread)
  } else {
    @ready.push(submission)
  }
}

// Call this once at the start of each shared epoch, to make its share of the retries ready.
pub fn Inbox.release_retries(edit self) {
  later = @retries.split_off(min(@retries_per_epoch, @retries.size))
  @ready.append(replace(edit @retries, later))
}

// Removes the submissions that may share the current epoch.
pub fn Inbox.take_ready(edit self) -> List<Submission> {
  for submission in @ready { @ids.swap_remove(submission.id) }
  replace(edit @ready, [])
}

pub fn Inbox.has_offender(self) -> Bool { not @offenders.is_empty() }

// Removes the repeat offender that has waited longest.
pub fn Inbox.take_offender(edit self) -> Submission? {
  submission = try @offenders.pop_front()
  @ids.swap_remove(submission.id)
  submission
}
