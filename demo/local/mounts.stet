// Finds out whether a drive is in use, as by a mount or a loop device.

part of local

fn LocalHardware.ask_about_mounts(self, drive: DevicePath) -> Hardware.mount_state {
  found = @pinned_drive(drive)

  // An image isn't a device for a loop device to be on, so there only names count.
  var backings = linux.Backings()
  if found.node is :device(_) {
    for device in cores.without_blocking(() => @kernel.loop_devices()) {
      backings[device.name] = @backing_of(device)
    }
  }

  // /sys and /proc can say how a drive is used, and know its other paths, but miss some uses.
  listed = cores.without_blocking(() => @kernel.mount_state(found.name, backings))
  if listed is not :unmounted { return listed }

  held = Drives.is_held(@real_path(drive), found.node)
  @fail_if_swapped(drive)
  match held {
    :ok(false) => :unmounted
    :ok(true) => :mounted("something holds it, such as a mount in another container")
    :failed(e) => :unknown(e.message)
    :malformed => :malformed
    :timed_out | :canceled => :canceled
  }
}

// A container may have no node for the loop device, which leaves only its file to go by.
fn LocalHardware.backing_of(self, device: linux.LoopDevice) -> linux.Backing {
  asked = as_backing(@node_under(device.name)) catch e { :unknown("{e}") }
  if asked is not :unknown(_) or device.is_deleted { return asked }

  match Drives.node_at(device.file) {
    :ok(node) => as_backing(node)
    :failed(_) | :malformed | :timed_out | :canceled => asked
  }
}

fn as_backing(node: Node) -> linux.Backing {
  match node {
    :device(number) => :device("{number.major}:{number.minor}")
    :file(_) => :file
  }
}

fn LocalHardware.node_under(self, name: Str) -> Node {
  path = DevicePath("/dev/{name}")
  found = @metadata(path)
  if @kernel_name(path, found) != name { fail Swapped {} }

  match take Drives.node_under(@real_path(path), node_of(found)) {
    :ok(node) => node
    :failed(e) => fail e
    :malformed | :timed_out | :canceled => fail NoAnswer {}
  }
}
