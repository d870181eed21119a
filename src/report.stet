// The words that the command prints.
import ./protocol { Attempt, CancelReason, Event, Node, Receipt }
import ./records { Request }
import ./tally { Tally }

pub type Detail = all | epochs | summary

// Returns the timeline's line for an event, if it gets one. `tally` covers the events before it.
pub fn timeline_line(event: Event, now: Duration, tally: Tally, detail: Detail) -> Text? {
  if not is_wanted(detail, event) { return none }
  time = now.float_seconds().to_fixed(3).pad_start(8)
  "{time}s  {try describe(event, tally)}"
}

table is_wanted(detail: Detail, event: Event) -> Bool {
  :summary | _                           => false
  :epochs  | :started(_) or :received(_) => false
  _        | _                           => true
}

fn describe(event: Event, tally: Tally) -> Text? {
  match event {
    :started(attempt) if attempt.cancels > 0 => describe_redo(attempt)
    :started(_) | :voted(_, _) => none
    :committed(epoch) => {
      work = tally.work_in(epoch)
      contents = if work.is_solo { "1 repeat offender" } else { submissions(work.submissions) }
      "commit    epoch {epoch}, with {contents}"
    }
    :canceled(epoch, reason) => "cancel    epoch {epoch}, because {describe_reason(reason)}"
    :rolled_back(server, boundary) =>
      "rollback  server {server} is back at the end of epoch {boundary}"
    :received(receipt) => describe_receipt(receipt)
    :ran_out_of_memory(server, id) => "overload  server {server} has no room for oversized #{id}"
    :crashed(node) => "crash     {name(node)}"
    :restarted(node) => "restart   {name(node)}"
  }
}

fn describe_redo(attempt: Attempt) -> Text {
  place = if attempt.is_alone { "alone in" } else { "in" }
  "redo      #{attempt.submission.id} {place} epoch {attempt.epoch}, try {attempt.cancels + 1}"
}

fn describe_receipt(receipt: Receipt) -> Text {
  Receipt { submission, epoch, revision } = receipt
  change = "client {submission.client}, revision {revision}: {describe_request(submission.request)}"
  "receipt   #{submission.id} from epoch {epoch}, {change}"
}

fn describe_request(request: Request) -> Text {
  match request {
    :upload(form) => "upload a {form.title}"
    :attach_latest => "attach the latest upload"
    :set_phone(phone) => "set the phone to {phone}"
  }
}

fn describe_reason(reason: CancelReason) -> Text {
  match reason {
    :lost_work(server) => "server {server} lost its work"
    :silent(server) => "server {server} isn't answering"
    :coordinator_restarted => "the coordinator restarted"
  }
}

fn name(node: Node) -> Text {
  match node {
    :coordinator => "the coordinator"
    :server(id) => "server {id}"
  }
}

fn submissions(count: Int) -> Text { count.with_noun("submission", "submissions") }

pub fn summary(tally: Tally, elapsed: Duration) -> List<Text> {
  committed = "{tally.committed_epochs.with_commas()} committed"
  solo = "{tally.solo_epochs.with_commas()} for a repeat offender"
  [
    "Receipts     {tally.receipts.with_commas()} in {elapsed} of simulated time",
    "Epochs       {committed} ({solo}), {tally.canceled_epochs.with_commas()} canceled",
    "Crashes      {tally.crashes.with_commas()}",
    "Redone work  {tally.extra_runs.with_noun("extra run", "extra runs")} of {submissions(tally.redone_submissions)}",
    "Votes cast   {tally.votes.with_commas()}",
    "Votes saved  {describe_saving(tally)}",
  ]
}

fn describe_saving(tally: Tally) -> Text {
  saved = tally.votes_saved()
  baseline = "the {tally.separate_votes.with_commas()} that a commit for each submission would take"
  if saved < 0 {
    "none: {(-saved).with_commas()} more than {baseline}"
  } else {
    "{saved.with_commas()} of {baseline}"
  }
}
