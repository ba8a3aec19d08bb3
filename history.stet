// What it takes for a check to pass. The runner proves that it passes a check only on a history
// that really happened, and a check's own module can then prove what's in any history that it
// passes on. None of this is built.

part of acceptance

// The answers that a check's steps were given, in order. It's a type of its own because a claim
// about every List leaves out those that are too long for a machine.
internal spec data History { answers: List<Answer> }

// A request that was carried out, and what came of it.
internal spec type Answer =
  | computed(Machine)
  | size(DevicePath, Size)
  | read(DevicePath, Size, Reply)  // The Size is the offset.
  | overwritten(DevicePath, Size, u8)
  | exchanged(ManagementHost, Reply)

// The check's own steps lead to a pass, on answers that the hardware really gave.
spec fn has_earned_pass(check: Check) -> Bool {
  any history: History {
    check.passes_on(history.answers) and every answer in history.answers { was_given(answer) }
  }
}

internal spec fn was_given(answer: Answer) -> Bool {
  match answer {
    :computed(_) => true
    :size(device, size) => Hardware.size(device) returned :ok(size)
    :read(device, at, reply) => any Hardware.read(asked, from, _) returned :ok(bytes) {
      asked == device and from == at and bytes == reply.bytes
    }
    :overwritten(drive, size, byte) => Hardware.overwrite(drive, size, byte) returned :done
    :exchanged(host, reply) => any Hardware.exchange(asked, _, _) returned :ok(bytes) {
      asked == host and bytes == reply.bytes
    }
  }
}

internal spec fn Check.passes_on(self, answers: [Answer]) -> Bool {
  opaque  // The runner's other proofs are slower if they look inside.
  @first_step.passes_on(answers)
}

internal spec fn Step.passes_on(self, answers: [Answer]) -> Bool {
  @after_all(answers) is some(last) and last.is_pass()
}

spec fn Step.after_all(self, answers: [Answer]) -> Step? {
  decreases answers.size

  if answers.size == 0 { return self }
  if @after(answers[0]) is some(next) { next.after_all(answers[1..]) } else { none }
}

// The next step, or none if that's no answer to what this one asks.
internal spec fn Step.after(self, answer: Answer) -> Step? {
  match (@action, answer) {
    (:compute(then), :computed(machine)) => then(machine)
    (:size(asked, then), :size(device, size)) if device == asked => then(size)
    (:read(asked, from, most, then), :read(device, at, reply))
      if device == asked and at == from and reply.bytes.size <= most => then(reply)
    (:overwrite(drive, size, byte, then), _) if answer == :overwritten(drive, size, byte) => then
    (:exchange(asked, _, _, then), :exchanged(host, reply)) if host == asked => then(reply)
    else => none
  }
}

proof fn one_more_answer(first: Step, answers: [Answer], answer: Answer) {
  decreases answers.size
  claim if first.after_all(answers) is some(step) {
    identical(first.after_all(answers + [answer]), step.after(answer))
  }

  if answers.size > 0 and first.after(answers[0]) is some(next) {
    one_more_answer(next, answers[1..], answer)
  }
}
