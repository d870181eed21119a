// Runs the requests in order for client 7, and returns every row that they write.
fn rows_written(requests: [Request]) -> List<Row> {
  var table = Table(), written = List<Row>()
  for id, request in requests {
    change = Submission { id, client: 7, request }.change(table.get(:profile(7)), 3)
    for row in change.rows { table.put(row) }
    written.extend(change.rows)
  }

  written
}

fn table_of(rows: [Row]) -> Table {
  var table = Table()
  for row in rows { table.put(row) }
  table
}

test "an upload changes a document, a checklist and the client" {
  document = Document { id: 0, form: :wages, epoch: 3 }
  expect rows_written([:upload(:wages)]).map(row => row.content) == [
    :document(document),
    :checklist_item(:federal, document),
    :profile(Profile { uploads: 1, latest: document }),
  ]
}

test "an upload's rows can be on three different servers" {
  expect rows_written([:upload(:wages)]).map(row => row.key().owner(3)) == [0, 2, 1]
}

test "the state checklist gets the latest upload" {
  table = table_of(rows_written([:upload(:wages), :upload(:interest), :attach_latest]))
  latest = Document { id: 1, form: :interest, epoch: 3 }
  expect table.get(:checklist_item(7, :state, :interest))
    == Row { client: 7, revision: 3, content: :checklist_item(:state, latest) }
  expect table.get(:checklist_item(7, :state, :wages)) is none
}

test "with no upload, there's nothing to attach" {
  expect rows_written([:attach_latest])
    == [Row { client: 7, revision: 1, content: :profile(Profile {}) }]
}

test "writes give the same table in reverse, and when they're repeated" (requests: List<Request>) {
  rows = rows_written(requests)
  var table = table_of(rows.reversed())
  expect table == table_of(rows)
  table.put_all(table_of(rows[..rows.size / 2]))
  expect table == table_of(rows)
}

test "a server that gets several of a change's rows counts once" {
  change = Submission { id: 0, client: 7, request: :upload(:wages) }.change(none, 1)
  expect [1, 2, 3, 9].map(count => change.servers_changed(count)) == [1, 2, 3, 3]
}
