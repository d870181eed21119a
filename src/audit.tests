// Watches a cluster, and checks the rules in NOTES.md after each step. Its model is one plain
// database, which runs an epoch's submissions one at a time at the moment of its commit.
import ./cluster { Cluster }
import ./protocol { Attempt, Event, Receipt }
import ./records { Content, Document, Profile, Row, RowKey, Submission }

data Model {
  profiles: Map<Int, Profile> = Map(),
  revisions: Map<Int, Int> = Map(),
  rows: Map<RowKey, Row> = Map(),
  receipts: Map<Int, Receipt> = Map(),
}

fn Model.write(edit self, client: Int, key: RowKey, content: Content) {
  @rows[key] = Row { client, revision: @revisions[client], content }
}

fn Model.run(edit self, submission: Submission, epoch: Int) {
  Submission { id, client, request } = submission
  expect not @receipts.has(id)
  @revisions.increment(client)
  var profile = @profiles.get(client) else Profile {}
  match request {
    :upload(form) => {
      document = Document { id, form, epoch }
      profile = Profile { ..profile, uploads: profile.uploads + 1, latest: document }
      @write(client, :document(id), :document(document))
      @write(client, :checklist_item(client, :federal, form), :checklist_item(:federal, document))
    }
    :attach_latest => if profile.latest is some(latest) {
      @write(client, :checklist_item(client, :state, latest.form), :checklist_item(:state, latest))
    }
    :set_phone(phone) => profile.phone = phone
  }

  @write(client, :profile(client), :profile(profile))
  @profiles[client] = profile
  @receipts[id] = Receipt { submission, epoch, revision: @revisions[client] }
}

pub type Audit {
  model: Model = Model {},
  started: Map<Int, List<Submission>> = Map(),
  epochs_run_in: Map<Int, List<Int>> = Map(),
  solo_epochs: Set<Int> = Set(),
  boundary: Int = 0,
  rows_at: Map<Int, Map<RowKey, Row>> = Map.of_pairs([(0, Map())]),
  received: Set<Int> = Set(),
}

pub fn Audit.new() -> Audit { Audit {} }

pub fn Audit.watch(edit self, cluster: Cluster, events: [Event]) {
  for event in events {
    match event {
      :started(attempt) => @start(cluster, attempt)
      :committed(epoch) => {
        @check_tables(cluster)
        @commit(epoch)
      }
      :rolled_back(_, boundary) => {
        expect boundary == @boundary
        @check_tables(cluster)
      }
      :received(receipt) => {
        expect @model.receipts.get(receipt.submission.id) == receipt
        expect not @received.has(receipt.submission.id)
        @received.add(receipt.submission.id)
      }
      :restarted(_) => @check_tables(cluster)
      :voted(_, _) | :canceled(_, _) | :ran_out_of_memory(_, _) | :crashed(_) => {}
    }
  }
}

// Call this once the cluster has settled, with the number of submissions that it was given.
pub fn Audit.finish(self, cluster: Cluster, submitted: Int) {
  expect @received.size == submitted and @model.receipts.size == submitted
  expect cluster.servers.all(server => server.disk.epoch.base == @boundary)
  @check_tables(cluster)
}

// Only canceled work is redone, and from its third run on, a submission has an epoch to itself.
fn Audit.start(edit self, cluster: Cluster, attempt: Attempt) {
  edit earlier = @epochs_run_in.get_or_insert(attempt.submission.id, [])
  expect earlier.all(epoch => cluster.coordinator.log.outcomes[epoch] == :canceled)
  expect attempt.cancels == earlier.size and attempt.is_alone == (earlier.size >= 2)
  earlier.push(attempt.epoch)

  if attempt.is_alone { @solo_epochs.add(attempt.epoch) }
  @started.get_or_insert(attempt.epoch, []).push(attempt.submission)
  if @solo_epochs.has(attempt.epoch) { expect @started[attempt.epoch].size == 1 }
}

fn Audit.commit(edit self, epoch: Int) {
  for submission in @started.get_or_insert(epoch, []) { @model.run(submission, epoch) }
  @boundary = epoch
  @rows_at[epoch] = @model.rows
}

// Each server has exactly its share of the model's rows, as they were at its boundary.
fn Audit.check_tables(self, cluster: Cluster) {
  for server in cluster.servers {
    rows = server.disk.committed.table.rows
    all_rows = @rows_at[server.disk.epoch.base]
    expect rows == all_rows.filter((key, _) => key.owner(cluster.servers.size) == server.id)
    for _, row in rows {
      if row.content is :checklist_item(_, document) { expect is_on_a_disk(cluster, document) }
    }
  }
}

// A server that hasn't heard of a commit yet still has that epoch's rows beside its vote.
fn is_on_a_disk(cluster: Cluster, document: Document) -> Bool {
  key = RowKey.document(document.id)
  cluster.coordinator.log.outcomes[document.epoch] == :committed and cluster.servers.any(server => {
    row = server.disk.committed.table.get(key) else server.disk.voted_for?.table.get(key)
    row?.content == Content.document(document)
  })
}
