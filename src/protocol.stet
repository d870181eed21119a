// What the nodes say to each other. Any message may be lost, late, repeated or out of order, so its
// sender repeats it until it's answered, and handling it twice does no harm.
import ./epochs { Epoch }
import ./records { EpochNumber, Row, ServerId, Submission, SubmissionId }

// The nodes that can crash.
pub type Node = coordinator | server(ServerId)

// An epoch's stages, in order. The coordinator moves on when every server has finished one.
pub type Stage =
  | roll_back  // Only after a cancel: return to the boundary, and start nothing yet.
  | work  // Run submissions, for one slice of time.
  | work_alone(ServerId)  // In place of `work`: this server runs one repeat offender.
  | close  // Start no more, and wait until your writes to other servers have arrived.
  | vote  // Save the epoch's work to disk, and promise that you can commit it.

// There's no message for a commit or a cancel. The next epoch's base says which one happened.
pub data Order { epoch: Epoch, stage: Stage }

// How far a server has got in its epoch.
pub type Status = waiting | working | closing | closed | voted | lost_work

pub data Report { server: ServerId, epoch: EpochNumber, status: Status, has_offender: Bool = false }

// A row on its way to the server that keeps it. `sequence` counts the sender's writes in the epoch.
pub data Write { sender: ServerId, epoch: Epoch, sequence: Size, row: Row }

// `revision` is the submission's place among its client's.
pub data Receipt { submission: Submission, epoch: EpochNumber, revision: Size }

pub type ServerMessage =
  | submit(Submission)
  | order(Order)
  | write(Write)
  | written(epoch: EpochNumber, sequence: Size)

// `in_hand` answers a repeat of a submission that's still waiting. It promises nothing.
pub type DeskMessage = receipt(Receipt) | in_hand(SubmissionId)

pub type Message =
  | to_server(ServerId, ServerMessage)
  | to_coordinator(Report)
  | to_desk(DeskMessage)

pub type CancelReason = lost_work(ServerId) | silent(ServerId) | coordinator_restarted

// One run of a submission. `cancels` counts its earlier runs, which were all in canceled epochs.
pub data Attempt {
  server: ServerId,
  epoch: EpochNumber,
  submission: Submission,
  cancels: Int,
  is_alone: Bool,
  servers_changed: Size,
}

// What a node has just done. This is for whoever is watching, and no node reads it.
pub type Event =
  | started(Attempt)
  | voted(ServerId, EpochNumber)
  | committed(EpochNumber)
  | canceled(EpochNumber, CancelReason)
  | rolled_back(ServerId, boundary: EpochNumber)
  | received(Receipt)
  | ran_out_of_memory(ServerId, SubmissionId)
  | crashed(Node)
  | restarted(Node)

// A node's only way to affect the world.
pub data Outbox { messages: List<Message> = [], events: List<Event> = [] }

pub data Policy {
  epoch_length: Duration = 50ms,
  resend_after: Duration = 10ms,
  silence_limit: Duration = 100ms,  // A server that doesn't answer for this long counts as crashed.
}
