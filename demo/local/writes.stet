// Overwrites a drive.

part of local

fn LocalHardware.fill_drive(self, drive: DevicePath, size: Size, byte: u8) -> Hardware.overwrite {
  found = @pinned_drive(drive)
  opening = Drive.open(@real_path(drive), found.node)
  @fail_if_swapped(drive)
  is_malformed = opening is :malformed
  file = match take opening {
    :ok(opened) => opened
    :failed(e) => return :failed(e.message)
    :malformed | :timed_out | :canceled => return unanswered_write(is_malformed)
  }

  written = fill_and_sync(file, size, byte)
  _ = file.close()  // The sync has already said whether the drive has the bytes.
  written
}

fn fill_and_sync(file: Drive, size: Size, byte: u8) -> Hardware.overwrite {
  for at in 0..size by block_bytes {
    if not tasks.yield_now() { return :canceled }
    filled = file.fill(at, min(size - at, block_bytes), byte)
    match filled {
      :ok(_) => {}
      :failed(e) => return :failed(e.message)
      :malformed | :timed_out | :canceled => return unanswered_write(filled is :malformed)
    }
  }

  synced = file.sync()
  match synced {
    :ok(_) => :done
    :failed(e) => :failed(e.message)
    :malformed | :timed_out | :canceled => unanswered_write(synced is :malformed)
  }
}

// How a write ends when a call on drives.c broke, timed out or was canceled. It can't be given the
// call's answer, since each operation's has a type of its own.
fn unanswered_write(is_malformed: Bool) -> Hardware.overwrite {
  if is_malformed { :malformed } else { :canceled }
}

spec fn was_written(offset: Int, byte: u8) -> Bool {
  any Drives.fill(_, at, count, written) returned :ok(_) {
    at <= offset < at + count and written == byte
  }
}
