// Stands in for drives.c, with one drive that's a file on the test's fake disk.

import io

pub data FakeDrives { image: Path }

pub FakeDrives is Drives {
  fn is_held(self, _path: Str, _node: Node) -> Drives.is_held { :ok(false) }

  fn node_under(self, _path: Str, _node: Node) -> Drives.node_under {
    panic("an image isn't a block device")
  }

  fn node_at(self, _path: Str) -> Drives.node_at {
    :failed(glue.LibraryError { message: "no such file" })
  }

  fn read(self, _path: Str, _node: Node, _at: Size, _size: Size) -> Drives.read {
    panic("an image isn't a block device")
  }

  fn part(self, _block: Block, _at: Size, _size: Size) -> List<u8> { panic("none was read") }

  fn open(self, path: Str, _node: Node) -> Drives.open {
    image = io.real_path(@image) catch e { return :failed(as_library_error(e)) }
    if path != image {
      return :failed(glue.LibraryError { message: "no such drive" })
    }

    :ok(Drive { number: 1 })
  }

  fn fill(self, _drive: Drive, at: Size, size: Size, byte: u8) -> Drives.fill {
    io.open_to_write(@image, create: false).write_at(at, List.filled(size, byte)) catch e {
      return :failed(as_library_error(e))
    }

    :ok(())
  }

  fn sync(self, _drive: Drive) -> Drives.sync {
    io.open_to_write(@image, create: false).sync() catch e { return :failed(as_library_error(e)) }
    :ok(())
  }

  fn close(self, take _drive: Drive) -> Drives.close { :ok(()) }
}

fn as_library_error(error: io.Error) -> glue.LibraryError {
  glue.LibraryError { message: "{error}" }
}
