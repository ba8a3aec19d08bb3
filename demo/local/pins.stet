// Pins each path to the drive that was first found under it, so that no check moves on to another.
//
// A path can change at any moment, so work on a drive takes three steps. `pinned_drive` finds it,
// whatever is then opened is compared with its node, and `fail_if_swapped` makes sure that no other
// drive had taken over that very node.

part of local

// What tells a drive from every other. `name` and `diskseq` are the kernel's.
data FoundDrive { node: Node, name: Text, diskseq: Text? }

data Swapped {}

Swapped is Shown {
  fn text(self) -> Text { "the path now leads to another drive" }
}

// Finds the drive that a path leads to, and fails if it has ever led to another.
fn LocalHardware.pinned_drive(self, path: DevicePath) -> FoundDrive {
  drive = @drive_now_at(path)
  if not Pins.pin(@id, path, drive) { fail Swapped {} }
  drive
}

fn LocalHardware.fail_if_swapped(self, path: DevicePath) {
  if not Pins.pin(@id, path, @drive_now_at(path)) { fail Swapped {} }
}

fn LocalHardware.drive_now_at(self, path: DevicePath) -> FoundDrive {
  // Linux answers these from memory, and sending them to another thread would halve a scan's speed.
  file = @metadata(path)
  name = @kernel_name(path, file)
  FoundDrive { node: node_of(file), name, diskseq: @kernel.sequence_number(name) }
}

// A provider can't keep its pins itself, since its methods wait.
locked port Pins = PinTable { add_provider, has, pin }

default Pins = PinTable {}

type ProviderId = Size

// A path's drive is none once the path has led to a second one, so that no drive matches it again.
type PinTable {
  last_provider: ProviderId = 0,
  drives: Map<(ProviderId, DevicePath), FoundDrive?> = Map(),
}

fn PinTable.add_provider(edit self) -> ProviderId {
  @last_provider += 1
  @last_provider
}

fn PinTable.has(self, provider: ProviderId, path: DevicePath) -> Bool {
  @drives.has((provider, path))
}

// Returns whether this is the only drive that the path has ever led to.
fn PinTable.pin(edit self, provider: ProviderId, path: DevicePath, drive: FoundDrive) -> Bool {
  edit pinned = @drives.get_or_insert((provider, path), drive)
  if pinned != drive { pinned = none }
  pinned is not none
}
