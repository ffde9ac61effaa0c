import system { FakeStdout }

test "what a canceled write leaves is sent next, and nothing twice"
    with Stdout = FakeStdout.new(), Backlog = Unsent {} {
  (answer, rest) = each((Stdout.write_unbuffered.canceled, "frame"), (:torn(2), "ame"))
  Backlog.add("frame")
  Stdout.write_unbuffered.answer_next(answer)
  expect not send()

  Backlog.add(" and more")
  write_out()
  expect Stdout.out == "{rest} and more".bytes and Backlog.bytes().is_empty()
}
