with acceptance

fn repeat_text(text: Str) -> Step { Step.passed(text) }

fn outcome_of_reading(contents: [u8]) -> Outcome {
  Hardware.devices["/sys/a"] = FakeDevice { contents }
  step = Step.read_text("/sys/a", repeat_text, max_bytes: 4)
  outcomes([Check.new("text", step, reads: ["/sys/a"])])[0]
}

test "text is read whole and trimmed, or not at all" {
  expect outcome_of_reading("2.4\n") == :passed("2.4")
  expect outcome_of_reading("") == :passed("")
  expect outcome_of_reading("2.4.1")
    == :failed(:rejected("/sys/a is longer than the max_bytes of 4"))
  expect outcome_of_reading([0xff]) == :failed(:rejected("/sys/a isn't UTF-8 text"))
}
