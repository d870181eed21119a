// Adds each of the submissions twice, as a desk that's tired of waiting would.
fn inbox_of(count: Size, cancels: Int) -> Inbox {
  var inbox = Inbox()
  for id in 0..count * 2 {
    inbox.add(Submission { id: id % count, client: 0, request: :attach_latest }, cancels)
  }

  inbox
}

fn Inbox.next_shared_epoch(edit self) -> List<SubmissionId> {
  @release_retries()
  @take_ready().map(submission => submission.id)
}

test "new submissions are ready at once" {
  var inbox = inbox_of(3, 0)
  expect inbox.take_ready().map(submission => submission.id) == [0, 1, 2]
  expect inbox.take_ready() == []
}

test "first retries are spread over eight epochs" {
  var inbox = inbox_of(16, 1)
  for epoch in 0..8 {
    expect inbox.next_shared_epoch() == [epoch * 2, epoch * 2 + 1]
  }

  expect inbox.next_shared_epoch() == [] and not inbox.has_offender()
}

test "repeat offenders stay out of shared epochs, and leave one at a time" {
  var inbox = inbox_of(2, each(2, 3, 1000))
  expect inbox.next_shared_epoch() == []
  for id in 0..2 {
    expect inbox.has_offender() and inbox.take_offender()?.id == id
  }

  expect inbox.take_offender() is none
}
