import sim

type Name = a | b | c
type Note = read(Name) | write(Name) | dial(Name)

fn path_named(name: Name) -> DevicePath { DevicePath("/dev/{name.name}") }
fn host_named(name: Name) -> ManagementHost { ManagementHost(name.name) }

fn take_notes(notes: [Note], does_crash: Bool) {
  for note in notes {
    match note {
      :read(name) => Journal.note_read(path_named(name))
      :write(name) => Journal.note_write(path_named(name))
      :dial(name) => Journal.note_dial(host_named(name))
    }
  }

  if does_crash { panic("a bug in the check") }
}

// This is `has_journal_kept_notes`, which the claims on an entry's targets rely on.
test "the journal gives back what a task noted, even if that crashed" (
  notes: List<Note>,
  does_crash: Bool,
) {
  if does_crash { sim.allow_panics(1) }
  with Journal = Targets {} {
    tasks.isolated(() => take_notes(notes, does_crash)) catch _ {}
    kept = Journal.snapshot()
    for name in Name.all {
      expect kept.read.has(path_named(name)) == notes.has(:read(name))
      expect kept.written.has(path_named(name)) == notes.has(:write(name))
      expect kept.dialed.has(host_named(name)) == notes.has(:dial(name))
    }
  }
}
