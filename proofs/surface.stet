// Why a pass over a drive can't get to its next step before it has read every byte.

part of surface

// Each chunk takes one answer.
internal spec fn chunk_count(bytes: Int) -> Int { bytes.ceil_div(chunk_bytes) }

proof fn first_chunk_is_read(pass: Pass, at: Size, answers: [Answer]) {
  require at < pass.size, read_from(pass, at).passes_on(answers)

  spec end = min(at + chunk_bytes, pass.size)
  claim answers.size > 0 and read_from(pass, end).passes_on(answers[1..])
  claim answers.size > 0
    and every offset in at..end { has_byte(answers[0], pass.drive, offset, pass.expected) }

  prove answers.size > 0
  prove answers[0] is :read(_, _, _)
  if answers[0] is :read(_, _, reply) {
    prove check_chunk(reply, pass, at, end) returns _
    prove read_from(pass, at).after(answers[0]) is some(next)
      and identical(next, check_chunk(reply, pass, at, end))
    prove check_chunk(reply, pass, at, end).passes_on(answers[1..])
  }
}

proof fn rest_is_read(pass: Pass, at: Size, answers: [Answer]) {
  require at <= pass.size, read_from(pass, at).passes_on(answers)
  decreases pass.size - at

  spec count = chunk_count(pass.size - at)
  claim 0 <= count <= answers.size and pass.then.passes_on(answers[count..])
  claim 0 <= count <= answers.size
    and covers(answers[..count], pass.drive, at, pass.size, pass.expected)

  if at < pass.size {
    first_chunk_is_read(pass, at, answers)
    rest_is_read(pass, min(at + chunk_bytes, pass.size), answers[1..])
  }
}

internal proof fn all_is_read(pass: Pass, answers: [Answer]) {
  require read_all(pass).passes_on(answers)

  spec count = chunk_count(pass.size)
  claim 0 <= count <= answers.size
    and pass.then.passes_on(answers[count..])
    and covers(answers[..count], pass.drive, 0, pass.size, pass.expected)

  rest_is_read(pass, 0, answers)
}
