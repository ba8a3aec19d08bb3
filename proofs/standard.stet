// Why a scan that passes has read the whole drive.

part of standard

proof fn scan_is_whole(drive: DevicePath, answers: [Answer]) {
  claim if scan_steps(drive).passes_on(answers) { is_whole_scan(answers, drive) }

  if scan_steps(drive).passes_on(answers) and answers.first() is some(:size(_, size)) {
    // The first answer is the size, and the rest have to take a pass over the drive to its end.
    prove size > 0 and scan(size, drive).passes_on(answers[1..])
    surface.all_is_read(surface.Pass { drive, size, then: scanned(size) }, answers[1..])
  }
}
