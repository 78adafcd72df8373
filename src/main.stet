// glyphs: a lossless coder for scans of typed pages. README.md describes the commands.
import cli
import io
import system
import ./archive/extractor
import ./archive/judging
import ./archive/listing
import ./archive/packer
import ./archive/paths { scan_in }
import ./archive/unpacker
import ./failure { Failure }

// Codes scans of typed pages without loss, as a library of letter shapes and a file for each page.
type Command =
  // code the PBM and TIFF files in the folder SCANS (with --skip-bad, all but the bad ones)
  | pack(scans: cli.File, archive: cli.File, Pack)
  | unpack(archive: cli.File, folder: cli.File)          // restore all of an archive's pages
  | extract(library: cli.File, page: cli.File, Extract)  // write one page to standard output

data Pack {
  skip_bad: Bool,  // name each bad scan, pack the others, and exit with 1 if any was left out
}

data Extract {
  tiff: Bool,  // write it as TIFF, and not as PBM
}

Command is cli.Cli
Pack is cli.Cli
Extract is cli.Cli

// None of these calls can replace or remove a file.
claim never uses files except [
  io.read,
  io.open,
  io.File.size,
  io.File.read_exact,
  io.Folder.open_to_edit,
  io.Folder.lock,
  io.list_names,
  io.make_folders,
  io.save_new,
  io.stat,
  io.stat_no_follow,
  io.sync,
  io.sync_parent,
]

fn pack(scans: Path, folder: Path, options: Pack) {
  // By the time of the summary, each of the folder's scans has been packed or reported.
  claim before io.write_stdout(_) {
    any listing.list_scans(listed) returned found {
      listed == scans and any packer.pack(from, packed, to) returned _ {
        from == scans
          and to == folder
          and every i, name in found.0 { packed.has(name) or is_reported(scans, found.0, i) }
      }
    }
  }

  // So has each that came later, until the archive was finished.
  claim before io.write_stdout(_) {
    any listing.list_scans(listed) returned found {
      listed == scans and after packer.pack(_, _, _) returned _ {
        any listing.list_late_scans(from, known) returned late {
          from == scans
            and known == found.0
            and every name in late { is_printed(late_message(scans, name)) }
        }
      }
    }
  }

  // It only succeeds if it has packed them all.
  claim if succeeds { is_all_packed(scans, folder) }
  claim if succeeds {
    every listing.list_late_scans(_, _) returned late { late.is_empty() }
  }

  (names, others) = listing.list_scans(scans)
  for name in others {
    warn("skipped {name}, which isn't a .pbm, .tif or .tiff file")
  }

  if names.is_empty() {
    fail Failure.at(scans, "it has no .pbm, .tif or .tiff files")
  }

  kept = if options.skip_bad { leave_out_bad(scans, names) } else { copy names }
  if kept.is_empty() {
    fail Failure.at(scans, "every scan is bad, so nothing was packed")
  }

  done = packer.pack(scans, kept, folder)
  late = listing.list_late_scans(scans, names)
  name_late_scans(scans, late)
  print(
    "pages: {done.page_count.with_commas()}, in {done.page_bytes.with_commas()} bytes\n"
      + "shapes: {done.shape_count.with_commas()}, in a library of {done.library_bytes.with_commas()} bytes\n"
      + "marks: {done.mark_count.with_commas()}, with {done.lone_count.with_commas()} coded on their own\n"
  )

  var counts = List<Text>()
  if kept.size < names.size {
    counts.push((names.size - kept.size).with_noun("bad scan", "bad scans"))
  }

  if not late.is_empty() { counts.push(late.size.with_noun("late scan", "late scans")) }
  if not counts.is_empty() { fail Failure.other("left out {counts.join(" and ")}") }
}

fn name_late_scans(scans: Path, names: [Text]) {
  claim if succeeds {
    every name in names { is_printed(late_message(scans, name)) }
  }

  for name in names { name_left_out(late_message(scans, name)) }
}

fn late_message(scans: Path, name: Str) -> Text {
  "{scan_in(scans, name)}: it arrived while the others were being packed, so it was left out"
}

spec fn is_all_packed(scans: Path, folder: Path) -> Bool {
  any listing.list_scans(listed) returned found {
    listed == scans and any packer.pack(from, packed, to) returned _ {
      from == scans and to == folder and packed == found.0
    }
  }
}

// Whether the scan at this position was found to be bad, and the reason was printed.
spec fn is_reported(scans: Path, names: [Text], position: Int) -> Bool {
  any judging.check_scans(from, checked) returned verdicts {
    from == scans
      and checked == names
      and verdicts.get(position) is some(some(message))
      and is_printed(message)
  }
}

// Whether standard error took all of this message.
spec fn is_printed(message: Str) -> Bool {
  any Stderr.write(line) returned :done { line == line_for(message).bytes }
}

// Names each bad scan, and returns the others.
fn leave_out_bad(scans: Path, names: [Text]) -> List<Text> {
  claim if succeeds {
    every i, name in names { result.has(name) or is_reported(scans, names, i) }
  }

  claim if succeeds { result.size < names.size or result == names }

  var kept = List<Text>()
  for i, verdict in judging.check_scans(scans, names) {
    if verdict is some(message) { name_left_out(message) } else { kept.push(names[i]) }
  }

  kept
}

fn unpack(folder: Path, to: Path) {
  failures = unpacker.unpack(folder, to)
  if failures.is_empty() { return }
  fail Failure.several(failures + [Failure.other("not every page was restored")])
}

fn run(command: Command) {
  match command {
    :pack(scans, folder, options) => pack(scans.path(), folder.path(), options)
    :unpack(folder, to) => unpack(folder.path(), to.path())
    :extract(library, page, options) if options.tiff => {
      print(extractor.extract_tiff(library.path(), page.path()))
    }
    :extract(library, page, _) => print(extractor.extract(library.path(), page.path()))
  }
}

fn print(output: [u8]) {
  io.write_stdout(output) catch e { fail Failure.from_io(e) }
}

fn line_for(message: Str) -> Text { "glyphs: {system.unquoted_line(message)}\n" }

fn warn(message: Str) { _ = Stderr.write(line_for(message)) }

// This line is the only record that a scan has to be kept, so the run can't go on without it.
fn name_left_out(message: Str) {
  if Stderr.write(line_for(message)) is :failed(_) {
    fail Failure.other("a scan was left out, and couldn't be named on standard error")
  }
}

fn main() -> u8 {
  // The exit code is never 0 if a scan was left out.
  claim if result == 0 { pack never failed }

  command = cli.read<Command>("glyphs") catch e { return cli.report(e) }
  run(command) catch failure {
    for message in failure.messages() { warn(message) }
    return 1
  }

  0
}
