// The front desk's rules. It stands for the people who submit work: it keeps each submission, and
// sends it again until a receipt comes back. That's what retries the work that a server has lost.
import ./protocol { DeskMessage, Outbox }
import ./records { Submission, SubmissionId }

// The wait doubles up to this many times the first. After that, it doubles only when the server
// says that it has the submission, so a long backlog isn't flooded, and lost messages are still
// retried.
const max_backoff = 32

data Reminder { due: Duration, next_wait: Duration, submission: Submission }

pub type Desk {
  server_count: Size,
  first_wait: Duration,
  pub readonly unanswered: Set<SubmissionId> = Set(),
  in_hand: Set<SubmissionId> = Set(),  // Those that a server confirmed since they were last sent.
  reminders: Heap<Reminder> = Heap(),
}

pub fn Desk.new(server_count: Size, first_wait: Duration) -> Desk {
  Desk { server_count, first_wait }
}

// The submission goes out at the next tick. Its id has to be a new one.
pub fn Desk.submit(edit self, submission: Submission, now: Duration) {
  @unanswered.add(submission.id)
  @reminders.push(Reminder { due: now, next_wait: @first_wait, submission }, is_due_first)
}

pub fn Desk.receive(edit self, message: DeskMessage, edit out: Outbox) {
  match message {
    :receipt(receipt) => if @unanswered.swap_remove(receipt.submission.id) {
      out.events.push(:received(receipt))
    }
    :in_hand(id) => if @unanswered.has(id) { @in_hand.add(id) }
  }
}

pub fn Desk.tick(edit self, now: Duration, edit out: Outbox) {
  while @next_due(now) is some(Reminder { next_wait, submission, .. }) {
    is_in_hand = @in_hand.swap_remove(submission.id)
    if not @unanswered.has(submission.id) { continue }
    out.messages.push(:to_server(submission.home(@server_count), :submit(submission)))
    backs_off = is_in_hand or next_wait < @first_wait * max_backoff
    longer_wait = if backs_off { next_wait * 2 } else { next_wait }
    @reminders.push(
      Reminder { due: now + next_wait, next_wait: longer_wait, submission },
      is_due_first,
    )
  }
}

fn Desk.next_due(edit self, now: Duration) -> Reminder? {
  if (try @reminders.peek()).due > now { return none }
  @reminders.pop(is_due_first)
}

fn is_due_first(a: Reminder, b: Reminder) -> Bool { a.due < b.due }
