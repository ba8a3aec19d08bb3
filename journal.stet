// Records the targets that one check has used. It's kept outside the check's task, so that it
// outlasts a crash.

part of acceptance

shared port Journal = Targets { note_read, note_write, note_dial, snapshot }

fn Targets.note_read(edit self, device: DevicePath) {
  claim self == Targets { ..old self, read: @read } and is_added_once(old @read, device, @read)

  _ = @read.push_unique(device)
}

fn Targets.note_write(edit self, drive: DevicePath) {
  claim self == Targets { ..old self, written: @written }
    and is_added_once(old @written, drive, @written)

  _ = @written.push_unique(drive)
}

fn Targets.note_dial(edit self, host: ManagementHost) {
  claim self == Targets { ..old self, dialed: @dialed }
    and is_added_once(old @dialed, host, @dialed)

  _ = @dialed.push_unique(host)
}

fn Targets.snapshot(self) -> Targets {
  claim result == self

  self
}

spec fn is_added_once<T: Exact + Equal>(earlier: [T], target: T, later: [T]) -> Bool {
  later == if earlier.has(target) { earlier } else { earlier + [target] }
}

// The journal gave back just what was noted in it. A proof knows nothing of what a shared value
// holds between two calls, so the claims on an entry's targets have this as their condition.
spec fn has_journal_kept_notes() -> Bool {
  every Journal.snapshot() returned kept {
    (every device: DevicePath { kept.read.has(device) == Journal.note_read(device) called })
      and (every drive: DevicePath { kept.written.has(drive) == Journal.note_write(drive) called })
      and (every host: ManagementHost { kept.dialed.has(host) == Journal.note_dial(host) called })
  }
}

// The notes have each target that was asked for, and only declared ones. A check that's cut short
// may not have got to one that it noted.
spec fn are_notes_true(outcome: Outcome, check: Check) -> Bool {
  (is_cut_short(outcome) or were_notes_followed()) and are_notes_declared(check) and is_all_noted()
}

spec fn is_all_noted() -> Bool {
  (every device: DevicePath {
    Journal.note_read(device) called or not was_asked_to_read(device)
  })
    and (every drive: DevicePath {
      Journal.note_write(drive) called or Hardware.overwrite(drive) never called
    })
    and (every host: ManagementHost {
      Journal.note_dial(host) called or Hardware.exchange(host) never called
    })
}

spec fn were_notes_followed() -> Bool {
  (every device: DevicePath {
    Journal.note_read(device) never called or was_asked_to_read(device)
  })
    and (every drive: DevicePath {
      Journal.note_write(drive) never called or Hardware.overwrite(drive) called
    })
    and (every host: ManagementHost {
      Journal.note_dial(host) never called or Hardware.exchange(host) called
    })
}

spec fn are_notes_declared(check: Check) -> Bool {
  (every device: DevicePath {
    Journal.note_read(device) never called or check.reads.has(device)
  })
    and (every drive: DevicePath {
      Journal.note_write(drive) never called or check.wipes == drive
    })
    and (every host: ManagementHost {
      Journal.note_dial(host) never called or check.dials.has(host)
    })
}
