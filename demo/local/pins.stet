// Keeps each path to the drive that was first found under it.

part of local

// What tells a drive from every other. `name` is the kernel's.
data Identity { node: Node, name: Text, sequence_number: Text? }

type Sighting = only(Identity) | several

// What each provider has found under each path. A provider can't keep this itself, since its
// methods wait.
type Register { providers: Size = 0, paths: Map<(Size, DevicePath), Sighting> = Map() }

locked port Sightings = Register { add_provider, has, add }

default Sightings = Register {}

fn Register.add_provider(edit self) -> Size {
  @providers += 1
  @providers
}

fn Register.has(self, provider: Size, path: DevicePath) -> Bool { @paths.has((provider, path)) }

// Returns whether this is the only drive that the path has ever led to.
fn Register.add(edit self, provider: Size, path: DevicePath, drive: Identity) -> Bool {
  edit sighting = @paths.get_or_insert((provider, path), :only(drive))
  if sighting != :only(drive) { sighting = :several }
  sighting is :only(_)
}

data Swapped {}

Swapped is Shown {
  fn text(self) -> Text { "the path now leads to another drive" }
}

// Finds the drive that a path leads to, and fails if it has ever led to another. The path could
// change at any moment, so whatever is then opened has to be compared with the drive's node. Call
// this again afterward too, since another drive may have taken over that very node.
fn LocalHardware.keep_to_drive(self, device: DevicePath) -> Identity {
  // Linux answers these from memory, and sending them to another thread would halve a scan's speed.
  found = @metadata(device)
  name = @kernel_name(device, found)
  drive = Identity { node: node_of(found), name, sequence_number: @kernel.sequence_number(name) }
  if not Sightings.add(@number, device, drive) { fail Swapped {} }
  drive
}
