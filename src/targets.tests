import ./samples { open, to_pipe }

test "a target says what it is" {
  log = open(:append, :file, "/my log")
  var deleted = copy log
  deleted.target.is_deleted = true
  expect name(log) == "'/my log' (file)"
  expect name(deleted) == "'/my log' (file, deleted)"
  expect name(open(:write_only, :null, "/dev/null")) == "/dev/null (discarded)"
  expect name(open(:read_only, :null, "/dev/null")) == "/dev/null (empty)"
  expect name(to_pipe(7)) == "pipe 7"
  expect name(to_pipe(7), "open-ended") == "pipe 7 (open-ended)"
}
