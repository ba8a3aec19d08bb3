// Overwrites a drive.

part of local

fn LocalHardware.open_to_write(self, drive: DevicePath) -> Drives.open {
  found = @pinned_drive(drive)
  opening = Drive.open(@real_path(drive), found.node)
  @fail_if_swapped(drive)
  opening
}

fn fill_and_sync(file: Drive, size: Size, byte: u8) -> Hardware.overwrite {
  for at in 0..size by block_bytes {
    if not tasks.yield_now() { return :canceled }
    match file.fill(at, min(size - at, block_bytes), byte) {
      :ok(_) => {}
      :failed(e) => return :failed(e.message)
      :malformed => return :malformed
      :timed_out | :canceled => return :canceled
    }
  }

  match file.sync() {
    :ok(_) => :done
    :failed(e) => :failed(e.message)
    :malformed => :malformed
    :timed_out | :canceled => :canceled
  }
}

spec fn was_written(offset: Int, byte: u8) -> Bool {
  any Drives.fill(_, at, count, written) returned :ok(_) {
    at <= offset < at + count and written == byte
  }
}
