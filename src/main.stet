// glyphs: a lossless coder for scans of typed pages. README.md describes the commands.
import cli
import io
import system
import ./archive { Failure }

// Codes scans of typed pages without loss, as a library of letter shapes and a file for each page.
type Command =
  | pack(scans: cli.File, archive: cli.File)  // code the PBM and TIFF files in the folder SCANS
  | unpack(archive: cli.File, folder: cli.File)  // restore all of an archive's pages
  | extract(library: cli.File, page: cli.File, Extract)  // write one page to standard output

data Extract {
  tiff: Bool,  // write it as TIFF, and not as PBM
}

Command is cli.Cli
Extract is cli.Cli

// None of these calls can replace or remove a file.
claim never uses files except [
  io.read,
  io.open,
  io.File.size,
  io.File.read_exact,
  io.list_names,
  io.lock,
  io.make_folders,
  io.save_new,
  io.stat,
  io.sync,
  io.sync_parent,
]

fn pack(scans: Path, folder: Path) {
  (names, others) = archive.list_scans(scans)
  for name in others {
    warn("skipped {name}, which isn't a .pbm, .tif or .tiff file")
  }

  if names.is_empty() {
    fail Failure { message: "{scans}: it has no .pbm, .tif or .tiff files" }
  }

  done = archive.pack(scans, names, folder)
  io.write_stdout(
    "pages: {done.page_count.with_commas()}, in {done.page_bytes.with_commas()} bytes\n"
      + "shapes: {done.shape_count.with_commas()}, in a library of {done.library_bytes.with_commas()} bytes\n"
      + "marks: {done.mark_count.with_commas()}, with {done.lone_count.with_commas()} coded on their own\n"
  )
}

fn unpack(folder: Path, to: Path) {
  failures = archive.unpack(folder, to)
  for failure in failures { warn(failure.message) }
  if not failures.is_empty() { fail Failure { message: "not every page was restored" } }
}

fn run(command: Command) {
  match command {
    :pack(scans, folder) => pack(scans.path(), folder.path())
    :unpack(folder, to) => unpack(folder.path(), to.path())
    :extract(library, page, options) if options.tiff => {
      io.write_stdout(archive.extract_tiff(library.path(), page.path()))
    }
    :extract(library, page, _) => io.write_stdout(archive.extract(library.path(), page.path()))
  }
}

fn warn(message: Str) { Log.line("glyphs: {system.unquoted_line(message)}") }

fn main() -> u8 {
  command = cli.read<Command>("glyphs") catch e { return cli.report(e) }
  run(command) catch e {
    match e {
      Failure(failure) => warn(failure.message)
      io.Error(error) => warn(error.unquoted())
    }

    return 1
  }

  0
}
