// No file is replaced, and no two archives are mixed in one folder.
import server/scenarios {
  CommandResult, read_file, read_file_bytes, remove_file, run_command, write_file,
}
import ../main { with_archive, with_files }
import ../tiff/samples
import ./folders { archive_names, cut_scan, first_raw, first_scan, rings_summary, second_scan }
import ./helpers { bytes_of, copy_file, files_in, refusal, unpack_refusal }
import ./tiny_scans { TinyScans, pack_tiny_scans }

// What pack says of the files in `box` that are in its way.
fn refusal_of(strays: [Text] = [], unlike: [Text] = []) -> CommandResult {
  lines = strays.map(name => "box/{name}: it already exists, and isn't a page of these scans")
    + unlike.map(name => "box/{name}: it already exists, with other contents")
  refusal(lines.join("\nglyphs: "))
}

test "packing over another archive leaves it as it was" with scenarios {
  with_archive(folders.words, () => {
    before = read_file_bytes("box/library")
    expect run_command("pack other box")
      == refusal_of(strays: archive_names[1..], unlike: ["library"])
    for name in ["a.pbm", "b.PBM"] { write_file("other/{name}", first_scan) }
    expect run_command("pack other box") == refusal_of(unlike: archive_names)
    expect read_file_bytes("box/library") == before and read_file_bytes("box/c.pbm.page") is none
    expect run_command("pack scans box").exit_code == 0
  })
}

test "packing the same scans under other names leaves an archive as it was" with scenarios {
  with_archive(folders.words, () => {
    write_file("renamed/c.pbm", first_scan)
    write_file("renamed/d.pbm", second_scan)
    expect run_command("pack renamed box")
      == refusal_of(strays: archive_names[1..], unlike: ["library"])
    expect read_file_bytes("box/c.pbm.page") is none
  })
}

test "a scan that's mended later can't join the archive" with scenarios {
  with_files(folders.rings, () => {
    write_file("scans/b.pbm", cut_scan)
    expect run_command("pack --skip-bad scans box").stdout == rings_summary
    write_file("scans/b.pbm", first_scan)
    expect run_command("pack --skip-bad scans box")
      == refusal_of(unlike: ["library", "a.pbm.page", "c.pbm.page"])
    expect run_command("unpack box out") == CommandResult {}
  })
}

// What a folder may have under a name. Scans with no marks all give the same shapes.
const possible_scans: List<Text?> = [none, first_scan, "P1 1 1 0", "P1 2 1 00"]

fn write_scans(folder: Str, choices: [Text?]) {
  for number, choice in choices {
    if choice is some(scan) { write_file("{folder}/{number}.pbm", scan) }
  }
}

test "an archive accepts just the scans that it was made from, and never changes" with scenarios {
  (first, second) = (
    [each(possible_scans[1..]), each(possible_scans)],
    [each(possible_scans), each(possible_scans)],
  )
  paths = ["box/library", "box/0.pbm.page", "box/1.pbm.page"]
  with_files([], () => {
    write_scans("first", first)
    write_scans("second", second)
    expect run_command("pack first box").exit_code == 0
    before = paths.map(path => read_file_bytes(path))
    expect run_command("pack second box").exit_code == Int(first != second)
    expect paths.map(path => read_file_bytes(path)) == before
  })
}

test "a lost library can be made again, even after other scans were refused" with scenarios {
  with_files([], () => {
    write_file("one/50.pbm", "P1 8 1 01000001")
    for number in 10..=50 { write_file("two/{number}.pbm", "P1 8 1 01110111") }
    expect run_command("pack one box").exit_code == 0
    whole = files_in("box")
    remove_file("box/library")
    expect run_command("pack two box") == refusal_of(unlike: ["50.pbm.page"])
    expect run_command("pack one box").exit_code == 0 and files_in("box") == whole
  })
}

test "no library is written if a page's file isn't a page at all" with scenarios {
  with_files(folders.rings, () => {
    write_file("box/c.pbm.page", "not a page")
    expect run_command("pack scans box") == refusal_of(unlike: ["c.pbm.page"])
    expect run_command("extract box/library box/c.pbm.page")
      == refusal("box/library: no such file or folder")
  })
}

// What a folder may have where pack would put a file.
type Leftover = nothing | own | foreign | misnamed | damaged | junk | folder

fn leave(leftover: Leftover, name: Str) {
  match leftover {
    :nothing => {}
    :own => if read_file_bytes("own/{name}") is some(file) { write_file("box/{name}", file) }
    :foreign => if read_file_bytes("crate/{name}") is some(file) { write_file("box/{name}", file) }
    :misnamed => copy_file("own/a.pbm.page", "box/{name}")
    :damaged => write_file("box/{name}", (read_file_bytes("own/{name}") else return) + [0])
    :junk => write_file("box/{name}", "")
    :folder => if read_file_bytes("own/{name}") is not none { write_file("box/{name}/x", "mine") }
  }
}

// This knows nothing of the format. A file is in the way unless a pack into a new folder makes it.
test "whatever a folder holds, pack finishes the archive, or names what's in the way and writes nothing" (
  own: TinyScans,
  other: TinyScans,
  leftovers: [Leftover; 4],
) with scenarios {
  names = ["library", "a.pbm.page", "b.pbm.page", "c.pbm.page"]
  with_files([], () => {
    pack_tiny_scans(own, "own")
    pack_tiny_scans(other, "crate")
    for i, name in names { leave(leftovers[i], name) }

    (wanted, before) = (files_in("own"), files_in("box"))
    in_the_way =
      before.filter(file => not wanted.has(file)).map(file => copy file.0.trim_suffix("/x"))
    packed = run_command("pack own-scans box")
    for name in names {
      expect packed.stderr.contains("box/{name}: ") == in_the_way.has(name)
    }

    if in_the_way.is_empty() {
      expect packed.exit_code == 0 and files_in("box") == wanted
    } else {
      expect packed.exit_code == 1 and packed.stdout.is_empty() and files_in("box") == before
    }
  })
}

test "a user's file outlasts unpack, and the archive outlasts another pack" with scenarios {
  with_archive(folders.commented, () => {
    archive = files_in("box")
    write_file("out/b.pbm", "mine")
    expect run_command("unpack box out")
      == unpack_refusal(["out/b.pbm: it already exists, with other contents"])
    expect read_file("out/b.pbm") == "mine" and read_file("out/a.PBM") == "P4\n4 2\n@`"

    write_file("other/c.pbm", "P1 1 1 1")
    expect run_command("pack other box")
      == refusal_of(strays: ["a.PBM.page", "b.pbm.page"], unlike: ["library"])
    expect files_in("box") == archive
  })
}

// That's enough for a core to have several pages under way at once.
test "a page that's refused doesn't disturb those that are being saved beside it" with scenarios {
  with_files([], () => {
    for number in 0..150 { write_file("many/{number}.pbm", first_scan) }
    expect run_command("pack many box").exit_code == 0
    write_file("out/0.pbm", "mine")
    expect run_command("unpack box out") == refusal(
      "out/0.pbm: it already exists, with other contents\nglyphs: not every page was restored"
    )

    for number in 1..150 { expect read_file("out/{number}.pbm") == first_raw }
  })
}

test "a TIFF doesn't replace the scan that it came from" with scenarios {
  with_archive(folders.tiffs, () => {
    write_file("out/book.TIFF", samples.book)
    expect run_command("unpack box out")
      == unpack_refusal(["out/book.TIFF: it already exists, with other contents"])
    expect bytes_of("out/book.TIFF") == samples.book and read_file_bytes("out/one.tif") is not none
  })
}
