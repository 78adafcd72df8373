// `pack --skip-bad` names each bad scan, and packs the rest.
import server/scenarios {
  CommandResult, main_host, read_file_bytes, remove_file, run_command, write_file,
}
import ../main { with_files }
import ../tiff/samples
import ../tiff/scanner { file_of, line_of }
import ./folders { cut_line, cut_scan, first_scan, rings_summary, second_raw }
import ./helpers { files_in, refusal }

test "--skip-bad names a bad scan and packs the rest, and unpack doesn't miss it" with scenarios {
  with_files(folders.rings, () => {
    write_file("scans/b.pbm", cut_scan)
    expect run_command("pack scans box") == CommandResult { exit_code: 1, stderr: cut_line }
    for _ in 0..2 {
      expect run_command("pack --skip-bad scans box") == CommandResult {
        exit_code: 1,
        stdout: rings_summary,
        stderr: cut_line + "glyphs: left out 1 bad scan\n",
      }
    }

    expect run_command("unpack box out") == CommandResult {}
    expect read_file_bytes("out/a.pbm") is not none and read_file_bytes("out/b.pbm") is none
    expect run_command("extract box/library box/c.pbm.page")
      == CommandResult { stdout: "P4\n8 3\npQq" }
  })
}

test "--skip-bad names each bad scan once, in order, whichever step finds it" with scenarios {
  with_files([], () => {
    write_file("scans/a.tif", "")
    write_file("scans/few.tif", samples.few)
    write_file("scans/good.tif", samples.good)
    write_file("scans/lzw.tif", samples.lzw)
    write_file("scans/z.pbm", "P1 2 2 1 0 x 1")
    packed = run_command("pack --skip-bad scans box")
    expect packed.exit_code == 1 and packed.stdout.starts_with("pages: 1,")
    expect packed.stderr.lines() == [
      "glyphs: scans/a.tif: it isn't a TIFF 6.0 file",
      "glyphs: scans/few.tif: page 1: it has too few coded rows",
      "glyphs: scans/lzw.tif: page 1: it has compression 5, which isn't PackBits or Group 4",
      "glyphs: scans/z.pbm: it has a dot that's neither 0 nor 1",
      "glyphs: left out 4 bad scans",
    ]

    expect run_command("extract box/library box/good.tif.page")
      == CommandResult { stdout: "P4\n16 3\nppPPpp" }
  })
}

test "if every scan is bad, all are named and nothing is written" with scenarios {
  with_files([], () => {
    write_file("scans/a.pbm", "P1 7 3")
    write_file("scans/lzw.tif", samples.lzw)
    expect run_command("pack --skip-bad scans box") == refusal(
      "scans/a.pbm: it ends before its last dot\n"
        + "glyphs: scans/lzw.tif: page 1: it has compression 5, which isn't PackBits or Group 4\n"
        + "glyphs: scans: every scan is bad, so nothing was packed"
    )

    expect not main_host().edit_disk((edit disk) => disk.is_folder("box"))
  })
}

test "a scan that can't be opened is left out" with scenarios {
  (path, file) = each(("scans/b.pbm", copy first_scan.bytes), ("scans/b.tif", samples.good))
  with_files(folders.rings, () => {
    write_file(path, file)
    main_host().edit_disk((edit disk) => disk.denied = [path])
    expect run_command("pack --skip-bad scans box") == CommandResult {
      exit_code: 1,
      stdout: rings_summary,
      stderr: "glyphs: {path}: access is denied\nglyphs: left out 1 bad scan\n",
    }
  })
}

// The longest takes all of the cores.
test "a long TIFF is left out whole, and named for its first bad page" with scenarios {
  page_count = each(32, 33)
  first_bad = each(1, 20, page_count)
  (good, bad) = (line_of("A"), line_of("A").having(:image_length, :short, [2]))
  with_files(folders.rings, () => {
    pages = List.filled_by(page_count, i => if i + 1 < first_bad { good } else { bad })
    write_file("scans/b.tif", file_of(pages))
    write_file("scans/d.pbm", cut_scan)
    expect run_command("pack --skip-bad scans box") == CommandResult {
      exit_code: 1,
      stdout: rings_summary,
      stderr: "glyphs: scans/b.tif: page {first_bad}: it has too few coded rows\n"
        + "glyphs: scans/d.pbm: it ends before its last dot\nglyphs: left out 2 bad scans\n",
    }
  })
}

// A scan, or one with a byte changed or its end cut off, which may or may not be bad.
data Candidate { kind: Kind, harm: Harm }

type Kind = plain | raw | one_page | three_pages
type Harm = unharmed | changed(u16, u8) | cut(u16)
type Candidates = List<Candidate> where 1 <= it.size <= 4

fn Candidate.ending(self) -> Str {
  if @kind is :plain | :raw { "pbm" } else { "tif" }
}

fn Candidate.file(self) -> List<u8> {
  var file = match @kind {
    :plain => copy first_scan.bytes
    :raw => copy second_raw.bytes
    :one_page => copy samples.good
    :three_pages => copy samples.book
  }

  match @harm {
    :unharmed => {}
    :changed(at, byte) => file[Int(at) % file.size] = byte
    :cut(at) => file.truncate(Int(at) % file.size)
  }

  file
}

// The model is what the owner did by hand: move aside each scan that pack refuses, and pack the
// rest.
test "--skip-bad does what moving the bad scans aside would" (candidates: Candidates)
    with scenarios {
  with_files([], () => {
    var reasons = "", bad_count = 0
    for i, candidate in candidates {
      name = "{i}.{candidate.ending()}"
      for folder in ["scans", "alone-{i}", "rest"] {
        write_file("{folder}/{name}", candidate.file())
      }

      alone = run_command("pack alone-{i} box-{i}")
      if alone.exit_code == 0 { continue }
      reasons.add(alone.stderr.replace("alone-{i}/", "scans/"))
      bad_count += 1
      remove_file("rest/{name}")
    }

    ending = if bad_count == candidates.size {
      "glyphs: scans: every scan is bad, so nothing was packed\n"
    } else if bad_count > 0 {
      "glyphs: left out {bad_count.with_noun("bad scan", "bad scans")}\n"
    } else {
      ""
    }

    expect run_command("pack --skip-bad scans box") == CommandResult {
      exit_code: Int(bad_count > 0),
      stdout: run_command("pack rest crate").stdout,
      stderr: reasons + ending,
    }

    expect files_in("box") == files_in("crate")
    expect files_in("box").is_empty() == (bad_count == candidates.size)
  })
}
