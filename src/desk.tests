import ./protocol { Receipt }

const submission = Submission { id: 5, client: 4, request: :attach_latest }

// Returns the times, in milliseconds, at which the desk sends the submission to its home.
fn Desk.times_sent(edit self, until_ms: Int, is_answered: Bool = false) -> List<Int> {
  var times = List<Int>()
  for ms in 0..until_ms {
    var out = Outbox {}
    @tick(Duration.from_ms(ms), edit out)
    if not out.messages.has(:to_server(1, :submit(submission))) { continue }
    times.push(ms)
    if is_answered { @receive(:in_hand(submission.id), edit out) }
  }

  times
}

test "a submission is sent less and less often, but is never given up on" {
  var desk = Desk(3, 1ms)
  desk.submit(submission, 0s)
  expect desk.times_sent(130) == [0, 1, 3, 7, 15, 31, 63, 95, 127]
}

test "the first receipt ends the retries, and a second copy isn't passed on" {
  var desk = Desk(3, 1ms), out = Outbox {}
  desk.submit(submission, 0s)
  receipt = Receipt { submission, epoch: 1, revision: 1 }
  for _ in 0..2 { desk.receive(:receipt(receipt), edit out) }
  expect out.events == [:received(receipt)] and desk.times_sent(10) == []
}

test "the wait keeps growing while the server says that it has the submission" {
  var desk = Desk(3, 1ms)
  desk.submit(submission, 0s)
  expect desk.times_sent(600, is_answered: true) == [0, 1, 3, 7, 15, 31, 63, 127, 255, 511]
}
