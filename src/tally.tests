import ./records { Submission }

fn started(epoch: EpochNumber, cancels: Int, servers_changed: Size) -> Event {
  submission = Submission { id: 1, client: 1, request: :attach_latest }
  :started(Attempt {
    server: 0,
    epoch,
    submission,
    cancels,
    is_alone: cancels >= 2,
    servers_changed,
  })
}

fn tally_of(events: [Event]) -> Tally {
  var tally = Tally {}
  for event in events { tally.add(event) }
  tally
}

test "one round of votes replaces those of each submission that spans servers" {
  tally = tally_of([
    started(1, 0, 3),
    started(1, 0, 2),
    started(1, 0, 1),
    :voted(0, 1),
    :voted(1, 1),
    :voted(2, 1),
    :committed(1),
  ])
  expect (tally.separate_votes, tally.votes, tally.votes_saved()) == (5, 3, 2)
}

test "canceled work costs votes, and saves none" {
  tally = tally_of([
    started(1, 0, 2),
    :voted(0, 1),
    :canceled(1, :silent(1)),
    started(2, 1, 2),
    :canceled(2, :lost_work(0)),
    started(3, 2, 2),
    :voted(0, 3),
    :voted(1, 3),
    :committed(3),
  ])
  expect tally.votes_saved() == -1
  expect (tally.redone_submissions, tally.extra_runs) == (1, 2)
  expect (tally.committed_epochs, tally.solo_epochs, tally.canceled_epochs) == (1, 1, 2)
}
