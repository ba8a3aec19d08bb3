// Why a wipe that passes has written the whole drive and read it back, twice.

part of destructive

proof fn round_is_whole(drive: DevicePath, size: Size, byte: u8, then: Step, answers: [Answer]) {
  require fill_and_verify(drive, size, byte, then).passes_on(answers)

  spec end = 1 + surface.chunk_count(size)
  claim 1 <= end <= answers.size
    and is_round(answers[..end], drive, size, byte)
    and then.passes_on(answers[end..])

  surface.all_is_read(surface.Pass { drive, size, expected: byte, then }, answers[1..])
}

proof fn wipe_is_whole(drive: DevicePath, answers: [Answer]) {
  claim if first_step(drive).passes_on(answers) { is_whole_wipe(answers, drive) }

  if first_step(drive).passes_on(answers) and answers.first() is some(:size(_, size)) {
    prove size > 0 and wipe_steps(size, drive).passes_on(answers[1..])
    done = wiped(size)
    middle = 2 + surface.chunk_count(size)
    round_is_whole(drive, size, 0xff, fill_and_verify(drive, size, 0, done), answers[1..])
    round_is_whole(drive, size, 0, done, answers[middle..])
  }
}
