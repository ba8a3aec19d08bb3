// Provides `Hardware` and `Topology` for the Linux machine that this program runs on. It's in the
// program because a package isn't allowed to open a device. Copy it into yours, with the folder
// local/, drives.stet and drives.c.

part local/hosts, local/mounts, local/paths, local/pins, local/reads, local/writes

import acceptance { DevicePath, Hardware, ManagementHost, Topology }
import cores
import file_details
import grants
import io
import net
import settings
import system
import tasks
import unix
import ../linux
import ./drives { DeviceNumber, Drive, Drives, FileId, Node }

// A drive or a file is read and written this much at a time.
const block_bytes = 4 << 20

// `root` is the folder that has dev, sys and proc in it. On a real server, that's /.
//
// Once it has found a drive under a path, it keeps that path to that drive for as long as it lasts.
// So to check another drive in the same bay, make a new one.
pub type LocalHardware {
  root: Path,
  kernel: linux.Kernel,
  hosts: List<settings.Peer>,
  id: ProviderId,
}

pub fn LocalHardware.new(take root: Path, take hosts: List<settings.Peer>) -> LocalHardware {
  kernel = linux.Kernel { sys: grants.readable("{root}/sys"), proc: grants.readable("{root}/proc") }
  LocalHardware { root, kernel, hosts, id: Pins.add_provider() }
}

// A call on a file would hold up every check while a device is slow, so those that open one go
// through `cores.without_blocking`. drives.c's calls run on other threads already.
pub LocalHardware is Hardware {
  fn size(self, device: DevicePath) -> Hardware.size {
    found = @pinned_drive(device) catch e { return :failed("{e}") }
    cores.without_blocking(() => @kernel.size(found.name)) catch e { :failed("{e}") }
  }

  fn read(self, device: DevicePath, at: Size, size: Size) -> Hardware.read {
    claim if result is :ok(_) {
      every Drives.read(_, _, _, _) returned answer { answer is :ok(_) }
    }

    :ok(@read_up_to(device, at, size) catch e { return :failed("{e}") })
  }

  fn mount_state(self, drive: DevicePath) -> Hardware.mount_state {
    claim if result is :unmounted {
      linux.Kernel.mount_state returned :unmounted and Drives.is_held returned :ok(false)
    }

    @ask_about_mounts(drive) catch e {
      if e is cores.Interrupted(_) { :canceled } else { :unknown("{e}") }
    }
  }

  fn overwrite(self, drive: DevicePath, size: Size, byte: u8) -> Hardware.overwrite {
    claim before Drives.fill(_, at, count, _) { at + count <= size }

    // It's done only once every byte has been written, and then synced.
    claim if result is :done {
      every offset in 0..size { was_written(offset, byte) }
    }

    claim if result is :done {
      after Drives.fill(_, _, _, _) returned _ { Drives.sync returned :ok(_) }
    }

    // A failure isn't made good by a later call, since Linux may report a lost write only once.
    claim if result is :done {
      (every Drives.fill(_, _, _, _) returned answer { answer is :ok(_) })
        and (every Drives.sync(_) returned answer { answer is :ok(_) })
    }

    @fill_drive(drive, size, byte) catch e { :failed("{e}") }
  }

  fn exchange(self, host: ManagementHost, request: [u8], repeats: Size) -> Hardware.exchange {
    peer = @hosts.first_where(each => name_of(each) == host) else return :failed("no such host")
    :ok(talk_to(peer, request, repeats) catch e {
      return if tasks.is_canceled() { :canceled } else { :failed("{e}") }
    })
  }
}

pub LocalHardware is Topology {
  fn drive_of(self, path: DevicePath) -> Topology.drive_of {
    cores.without_blocking(() => @find_drive(path)) catch _ { :unknown }
  }
}
