// A scene has no memory limit, and in the built server it's chance which search meets it. So these
// give the runtime's report by hand.

fn reply_when_stopped(reason: tasks.StopReason, out_of_shared_memory: Bool) -> Text {
  report = tasks.StopReport {
    reason,
    out_of_shared_memory,
    had_side_effect: false,
    code: none,
    in_change: false,
    progress: 0,
  }

  reply.refused(refusal_for(report))
}

test "a director is told to try again if it's the server as a whole that's out of memory" {
  expect reply_when_stopped(:memory, out_of_shared_memory: true)
    == "ERR the server is busy, so try again\n"
}

test "a director is told to ask for less if it's their own search that's too large" {
  expect reply_when_stopped(each(:memory, :cpu), out_of_shared_memory: false)
    == "ERR there are too many choices to search, so narrow the ranges or drop a voice\n"
}
