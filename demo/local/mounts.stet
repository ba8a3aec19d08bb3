// Finds out whether a drive is in use, as by a mount or a loop device.

part of local

fn LocalHardware.ask_about_mounts(self, drive: DevicePath) -> Hardware.mount_state {
  found = @pinned_drive(drive)

  // An image has no number for a loop device to be on, so there only names count.
  var backings = linux.Backings()
  if found.node.major != 0 {
    for device in cores.without_blocking(() => @kernel.loop_devices()) {
      backings[device.name] = @backing_of(device)
    }
  }

  // /sys and /proc can say how a drive is used, and know its other paths, but miss some uses.
  listed = cores.without_blocking(() => @kernel.mount_state(found.name, backings))
  if listed is not :unmounted { return listed }

  held = Drives.is_held(@real_path(drive), found.node)
  @fail_if_swapped(drive)
  match held {
    :ok(false) => :unmounted
    :ok(true) => :mounted("something holds it, such as a mount in another container")
    :failed(e) => :unknown(e.message)
    :malformed => :malformed
    :timed_out | :canceled => :canceled
  }
}

// A container may have no node for the loop device, which leaves only its file to go by.
fn LocalHardware.backing_of(self, device: linux.LoopDevice) -> linux.Backing {
  asked = as_backing(@number_under(device.name)) catch e { :unknown("{e}") }
  if asked is not :unknown(_) or device.is_deleted { return asked }

  match Drives.number_at(device.file) {
    :ok(number) => as_backing(number)
    :failed(_) | :malformed | :timed_out | :canceled => asked
  }
}

fn as_backing(number: Str) -> linux.Backing {
  if number == "" { :file } else { :device(number) }
}

fn LocalHardware.number_under(self, name: Str) -> Text {
  path = DevicePath("/dev/{name}")
  found = @metadata(path)
  if @kernel_name(path, found) != name { fail Swapped {} }

  match take Drives.number_under(@real_path(path), node_of(found)) {
    :ok(number) => number
    :failed(e) => fail e
    :malformed | :timed_out | :canceled => fail NoAnswer {}
  }
}
