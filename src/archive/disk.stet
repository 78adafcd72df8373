// The only module that touches files. Whatever goes wrong here is a Failure.
import io
import ../failure { Failure }
import ../tiff/source { Source }

internal fn read(path: Path) -> List<u8> {
  io.read(path) catch e { fail Failure.from_io(e) }
}

internal fn list_names(folder: Path) -> List<Text> {
  io.list_names(folder) catch e { fail Failure.from_io(e) }
}

internal fn make_folders(path: Path) {
  io.make_folders(path) catch e { fail Failure.from_io(e) }
}

// Returns none if the file is missing.
internal fn stat(path: Path) -> io.Stat? {
  io.stat(path) catch e { fail Failure.from_io(e) }
}

// Returns none if nothing can be learned, for whatever reason.
internal fn look_up(path: Path) -> io.Stat? {
  io.stat(path) catch _ { none }
}

// What can't be looked up isn't passed over, so that reading it will say what's wrong.
internal fn may_be_file(path: Path) -> Bool {
  if look_up(path) is some(found) { found.kind == :file } else { true }
}

// Even a link that leads nowhere takes up its name.
internal fn is_taken(path: Path) -> Bool {
  found = io.stat_no_follow(path) catch e { fail Failure.from_io(e) }
  found is not none
}

// Keeps any other pack out of the folder until the result is dropped, if the disk has locks.
internal fn wait_for_turn(folder: Path) -> io.Lock? {
  some(io.Folder.open_to_edit(folder).lock()) catch e {
    if e.reason != :unsupported { fail Failure.from_io(e) }
    none
  }
}

// A file that's read a part at a time, with the size that it had when it was opened.
internal type OpenFile { file: io.File, first_size: Size }

internal fn open(path: Path) -> OpenFile {
  file = io.open(path) catch e { fail Failure.from_io(e) }
  first_size = file.size() catch e { fail Failure.from_io(e) }
  OpenFile { file, first_size }
}

pub OpenFile is Source {
  fn size(self) -> Size { @first_size }

  fn part(self, at: Int, size: Int) -> List<u8>? fails Failure {
    @file.read_exact(at, size) catch e { fail Failure.from_io(e) }
  }
}

// Saves a new file. One that already has just these bytes will do, but no other is replaced.
internal fn save_unless_there(path: Path, bytes: [u8]) {
  claim before io.save_new(to, saved) { to == path and saved == bytes }
  claim if succeeds {
    io.save_new returned _
      or any io.read(from, _) returned found { from == path and found == bytes }
  }

  io.save_new(path, bytes) catch e {
    if e.reason != :exists { fail Failure.from_io(e) }
    if read(path) != bytes { fail other_contents(path) }
    make_durable(path)
  }
}

internal fn other_contents(path: Path) -> Failure {
  Failure.at(path, "it already exists, with other contents")
}

// The run that wrote a file may have been killed before it was durable.
internal fn make_durable(path: Path) {
  io.sync(path) catch e { fail Failure.from_io(e) }
  io.sync_parent(path) catch e { fail Failure.from_io(e) }
}
