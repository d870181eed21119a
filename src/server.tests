import ./protocol { Message, Stage }
import ./records { Profile }

const after_commit = Epoch { number: 2, base: 1 }
const after_cancel = Epoch { number: 2, base: 0 }

// Both of these run on server 0 of 2. The upload's checklist is on server 1.
const new_phone = Submission { id: 1, client: 0, request: :set_phone(5550100) }
const upload = Submission { id: 2, client: 0, request: :upload(:wages) }

// Delivers a message, and returns what the server then sends.
fn Server.hear(edit self, message: ServerMessage) -> List<Message> {
  var out = Outbox {}
  @receive(message, edit out)
  @tick(0s, edit out)
  out.messages
}

fn Server.follow(edit self, epoch: Epoch, stages: [Stage]) -> List<Message> {
  stages.flat_map(stage => @hear(:order(Order { epoch, stage })))
}

fn Server.crash(edit self) {
  var out = Outbox {}
  @restart(edit out)
}

fn receipts_in(messages: [Message]) -> List<Receipt> {
  messages.filter_map(message => if message is :to_desk(:receipt(receipt)) {
    some(receipt)
  } else {
    none
  })
}

fn having_run(submission: Submission) -> Server {
  var server = Server(0, 2, Policy {})
  _ = server.hear(:submit(submission))
  _ = server.follow(first_epoch, [:work])
  server
}

test "a receipt is held until the commit, even through a crash, and a repeat gets the same one" {
  var server = having_run(new_phone)
  expect server.hear(:submit(new_phone)) == [:to_desk(:in_hand(new_phone.id))]
  expect receipts_in(server.follow(first_epoch, [:close, :vote])) == []
  if each(false, true) { server.crash() }
  expect server.hear(:submit(new_phone)) == [:to_desk(:in_hand(new_phone.id))]

  receipt = Receipt { submission: new_phone, epoch: 1, revision: 1 }
  expect receipts_in(server.follow(after_commit, [:work])) == [receipt]
  expect receipts_in(server.hear(:submit(new_phone))) == [receipt]
  expect server.memory.batch == Batch {}
}

test "a canceled epoch leaves nothing behind, even after a vote, and its work is redone" {
  var server = having_run(new_phone)
  if each(false, true) { _ = server.follow(first_epoch, [:close, :vote]) }
  expect receipts_in(server.follow(after_cancel, [:roll_back])) == []
  expect server.latest_row(:profile(0)) is none and server.disk.voted_for is none

  _ = server.follow(after_cancel, [:work, :close, :vote])
  expect receipts_in(server.follow(Epoch { number: 3, base: 2 }, [:work]))
    == [Receipt { submission: new_phone, epoch: 2, revision: 1 }]
}

test "a server that crashed before voting never votes for that epoch" {
  var server = having_run(new_phone)
  server.crash()
  lost = Message.to_coordinator(Report { server: 0, epoch: 1, status: :lost_work })
  expect server.follow(first_epoch, [:work, :close, :vote]) == [lost, lost, lost]
}

test "an epoch stays open until its own writes are confirmed" {
  var server = having_run(upload)
  _ = server.follow(after_cancel, [:roll_back, :work, :close, :vote])
  expect server.hear(:written(1, 0)) == [] and server.memory.status == :closing
  expect server.hear(:written(2, 0))
    == [:to_coordinator(Report { server: 0, epoch: 2, status: :closed })]
}

test "a write from a canceled epoch is ignored, and one from the open epoch is kept" {
  var server = Server(0, 2, Policy {})
  row = Row { client: 0, revision: 1, content: :profile(Profile {}) }
  write = Write { sender: 1, epoch: after_cancel, sequence: 4, row }
  expect server.hear(:write(write)) == [:to_server(1, :written(2, 4))]

  late = Write { ..write, epoch: first_epoch, row: Row { ..row, revision: 9 } }
  expect server.hear(:write(late)) == []
  expect server.latest_row(:profile(0)) == row
}

test "a submission that was lost in two crashes waits for an epoch of its own" {
  var server = having_run(upload)
  for number in 2..=3 {
    server.crash()
    _ = server.hear(:submit(upload))
    _ = server.follow(Epoch { number, base: 0 }, [:roll_back, :work])
    expect server.holds_receipt(upload.id) == (number == 2)
  }

  chosen = each(0, 1)
  _ = server.follow(Epoch { number: 4, base: 0 }, [:work_alone(chosen)])
  _ = server.hear(:submit(new_phone))
  expect server.holds_receipt(upload.id) == (chosen == 0) and not server.holds_receipt(new_phone.id)
}

test "a server that was down for a commit and then a cancel catches up with both" {
  var server = having_run(new_phone), out = Outbox {}
  _ = server.follow(first_epoch, [:close, :vote])
  server.crash()
  server.receive(:order(Order { epoch: Epoch { number: 3, base: 1 }, stage: :roll_back }), edit out)
  expect receipts_in(out.messages) == [Receipt { submission: new_phone, epoch: 1, revision: 1 }]
  expect out.events == [:rolled_back(0, 1)]
}
