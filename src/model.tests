import ./helpers { operations_in }

fn answers(text: Str) -> Text {
  var model = Model.new()
  operations_in(text).map(operation => "{model.apply(operation)}").join(", ")
}

test answers {
  "insert 2 2\nfind 2 3"                                 => "inserted, already there, found, not there"
  "insert 2\ndelete 2 2\nfind 2"                         => "inserted, deleted, not there, not there"
  "insert 2 1\nopen a\nnext a\nnext a\nnext a"           => "inserted, inserted, opened, 1, 2, the end"
  "insert 1 2\nopen a 2\nnext a\nclose a"                => "inserted, inserted, opened, 2, closed"
  "open a\nnext a\ninsert 1\nnext a"                     => "opened, the end, inserted, 1"
  "insert 1\nopen a\nnext a\ndelete 1\ninsert 1\nnext a" => "inserted, opened, 1, deleted, inserted, the end"
  "insert -9223372036854775808\nopen a\nnext a"          => "inserted, opened, -9223372036854775808"
}

test "a restore brings back the figure's keys, and a scan goes on from where it had come to" {
  expect answers("tree [1 2]\ndelete 1\ninsert 3\nrestore\nfind 1 3")
    == "set, deleted, inserted, restored, found, not there"
  expect answers("tree [1 2 3]\nopen a\nnext a\ndelete 2\nrestore\nnext a")
    == "set, opened, 1, deleted, restored, 2"
  expect answers("tree [1 2 3]\nopen a\ndelete 1\nnext a\nrestore\nnext a")
    == "set, opened, deleted, 2, restored, 3"
  expect answers("tree [1]\nopen a\ndelete 1\nnext a\nrestore\nnext a")
    == "set, opened, deleted, the end, restored, 1"
}
