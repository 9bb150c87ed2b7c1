test "the reasons that close a connection are those that README.md lists" {
  expect Rejection.all.filter(reason => reason.ends_connection())
    == [:unknown_command, :too_long, :bad_token, :busy, :not_saved, :maybe_saved]
}
