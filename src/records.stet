// The firm's data, and what each kind of submission does to it. This module knows nothing about
// messages or commits.

pub type ClientId = Size
pub type SubmissionId = Size
pub type ServerId = Size
pub type EpochNumber = Size

pub table Form | title: Str {
  wages        | "W-2"
  interest     | "1099-INT"
  mortgage     | "1098"
  partnership  | "K-1"
}

// Each client has a checklist for each of these.
pub type TaxReturn = federal | state

pub type Request =
  | upload(Form)   // Stores a document, and ticks it off on the federal checklist.
  | attach_latest  // Ticks the client's latest upload off on the state checklist too.
  | set_phone(Int)

pub data Submission { id: SubmissionId, client: ClientId, request: Request }

// An upload that's redone makes a different document, since it's made in a different epoch.
pub data Document { id: SubmissionId, form: Form, epoch: EpochNumber }

pub data Profile { phone: Int? = none, uploads: Size = 0, latest: Document? = none }

pub type Content = profile(Profile) | document(Document) | checklist_item(TaxReturn, Document)

// A client's revision counts their submissions. A row has the revision that wrote it.
pub data Row { client: ClientId, revision: Size, content: Content }

pub type RowKey =
  | profile(ClientId)
  | document(SubmissionId)
  | checklist_item(ClientId, TaxReturn, Form)

pub fn Row.key(self) -> RowKey {
  match @content {
    :profile(_) => :profile(@client)
    :document(document) => :document(document.id)
    :checklist_item(tax_return, document) => :checklist_item(@client, tax_return, document.form)
  }
}

// The document that a row holds or refers to.
pub spec fn Row.document(self) -> Document? {
  match @content {
    :profile(profile) => profile.latest
    :document(document) | :checklist_item(_, document) => document
  }
}

// Each row is kept by one server. A client's rows are spread out, so most submissions span several.
pub fn RowKey.owner(self, server_count: Size) -> ServerId {
  require server_count > 0

  position = match self {
    :profile(client) => client
    :document(id) => id
    :checklist_item(client, tax_return, _) => client + 1 + Int(tax_return)
  }

  position % server_count
}

// A submission runs on the server that keeps its client's profile.
pub fn Submission.home(self, server_count: Size) -> ServerId {
  RowKey.profile(@client).owner(server_count)
}

// All that one submission writes.
pub data Change { revision: Size, rows: List<Row> }

pub fn Change.servers_changed(self, server_count: Size) -> Size {
  var owners = List<ServerId>()
  for row in @rows { owners.push_unique(row.key().owner(server_count)) }
  owners.size
}

// `current` is the row that has the client's profile, or none for a new client.
pub fn Submission.change(self, current: Row?, epoch: EpochNumber) -> Change {
  // An upload refers to a document of this epoch, and anything else to the profile's latest.
  claim every row in result.rows {
    if row.document() is some(document) {
      if @request is :upload(_) {
        document.epoch == epoch
      } else {
        current is some(before) and before.document() == document
      }
    }
  }

  var profile = Profile {}, revision: Size = 1
  if current is some(row) {
    :profile(found) = row.content else panic("a profile's key holds another kind of row")
    profile = found
    revision = row.revision + 1
  }

  var contents = List<Content>()
  match @request {
    :upload(form) => {
      document = Document { id: @id, form, epoch }
      profile.uploads += 1
      profile.latest = document
      contents.push(:document(document))
      contents.push(:checklist_item(:federal, document))
    }
    :attach_latest => if profile.latest is some(document) {
      contents.push(:checklist_item(:state, document))
    }
    :set_phone(phone) => profile.phone = phone
  }

  contents.push(:profile(profile))
  Change { revision, rows: contents.map(content => Row { client: @client, revision, content }) }
}

pub type Table { pub readonly rows: Map<RowKey, Row> }

pub fn Table.new() -> Table { Table { rows: Map() } }

pub fn Table.get(self, key: RowKey) -> Row? { @rows.get(key) }

// The highest revision wins, so writes may arrive twice or out of order, and need no locks.
pub fn Table.put(edit self, row: Row) {
  claim every key, kept in @rows { kept == row or (old @rows).get(key) == kept }

  key = row.key()
  if @rows.get(key) is some(current) and current.revision >= row.revision { return }
  @rows[key] = row
}

pub fn Table.put_all(edit self, other: Table) {
  claim every key, kept in @rows {
    (old @rows).get(key) == kept or any _, row in other.rows { row == kept }
  }

  for _, row in other.rows { @put(row) }
}
