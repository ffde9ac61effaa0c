test "the summary's numbers are all plain digits" {
  verdicts = List.filled(1000, some(Verdict { rows: [] }))
  expect summary(verdicts) == "1000 promises: 1000 kept, 0 broken"
}
