// Records the targets that one check has used. It's kept outside the check's task, so that it
// outlasts a crash.

part of acceptance

shared port Journal = Targets { note_read, note_write, note_dial, snapshot }

fn Targets.note_read(edit self, device: DevicePath) { _ = @read.push_unique(device) }

fn Targets.note_write(edit self, drive: DevicePath) { _ = @written.push_unique(drive) }

fn Targets.note_dial(edit self, host: ManagementHost) { _ = @dialed.push_unique(host) }

fn Targets.snapshot(self) -> Targets { self }
