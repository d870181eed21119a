// The submissions that are waiting to run on one server.
import ./records { Submission, SubmissionId }

pub type Inbox { ids: Set<SubmissionId> = Set(), ready: List<Submission> = [] }

pub fn Inbox.new() -> Inbox { Inbox {} }

// Does nothing if the submission is already waiting.
pub fn Inbox.add(edit self, submission: Submission) {
  if @ids.has(submission.id) { return }
  @ids.add(submission.id)
  @ready.push(submission)
}

pub fn Inbox.take_ready(edit self) -> List<Submission> {
  for submission in @ready { @ids.swap_remove(submission.id) }
  replace(edit @ready, [])
}
