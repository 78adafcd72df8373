// A scan that arrives during a run is packed or named, or else there's no summary.
import sim
import server/scenarios {
  CommandResult, main_host, read_file_bytes, remove_file, run_command, write_file,
}
import ../main { with_files }
import ../tiff/scanner { file_of, line_of }
import ./folders { cut_line, cut_scan, first_scan, rings_summary }
import ./helpers { bytes_of, refusal }

// Calls `meanwhile` just before one of a command's file operations. Returns none if it has fewer.
fn run_disturbed(command: Str, operation: Int, meanwhile: concurrent fn()) -> CommandResult? {
  (result, disturbance) =
    sim.pause_at_file_operation(operation, 1m, () => run_command(command), _ => meanwhile())
  disturbance.map(_ => result)
}

fn late_line(path: Str) -> Text {
  "glyphs: {path}: it arrived while the others were being packed, so it was left out\n"
}

test "scans that arrive during a run are named, beside the summary of the others" with scenarios {
  with_files(folders.rings, () => {
    packed = run_disturbed("pack --skip-bad scans box", 20, () => {
      for name in ["b.pbm", "d.TIF", "e.txt", "f.pbm/g.pbm"] { write_file("scans/{name}", "") }
    })

    expect packed == CommandResult {
      exit_code: 1,
      stdout: rings_summary,
      stderr: late_line("scans/b.pbm")
        + late_line("scans/d.TIF")
        + "glyphs: left out 2 late scans\n",
    }

    expect run_command("unpack box out") == CommandResult {}
  })
}

// The scan's last page is enough, since every change below alters that.
fn is_packed_in_box(last_page: Str, dots: Str) -> Bool {
  run_command("extract box/library box/{last_page}.page").stdout == dots
}

// It may come under a new name or over an old one, at any time until the last page is saved.
test "whenever a scan arrives, a summary means that it's packed or named" with scenarios {
  set_time_limit(120s)
  (option, operation) = (each("", "--skip-bad "), each(1..=250))
  (name, file, last_page) = each(
    ("0.pbm", copy "P4 16 1 XY".bytes, "0.pbm"),
    ("a.pbm", copy "P4 16 1 XY".bytes, "a.pbm"),
    ("b.tif", file_of([line_of("B"), line_of("XY")]), "b.tif.2"),
  )

  with_files([], () => {
    write_file("scans/a.pbm", "P4 8 1 A")
    write_file("scans/b.tif", file_of([line_of("B")]))
    packed = run_disturbed("pack {option}scans box", operation, () => {
      if ["a.pbm", "b.tif"].any(page => read_file_bytes("box/{page}.page") is none) {
        write_file("scans/{name}", file)
      }
    }) else return

    expect operation < 250  // So no operation was left out.
    if read_file_bytes("scans/{name}") != file or is_packed_in_box(last_page, "P4\n16 1\nXY") {
      expect packed.exit_code == 0 and packed.stderr.is_empty()
    } else {
      expect packed.exit_code == 1 and packed.stderr.starts_with("glyphs: scans/{name}: ")
      expect packed.stdout.starts_with("pages: 2,") == (name == "0.pbm")
    }
  })
}

test "pack's last line counts bad scans and late ones apart" with scenarios {
  with_files(folders.rings, () => {
    write_file("scans/b.pbm", cut_scan)
    packed =
      run_disturbed("pack --skip-bad scans box", 20, () => write_file("scans/d.pbm", first_scan))
    expect packed == CommandResult {
      exit_code: 1,
      stdout: rings_summary,
      stderr: cut_line + late_line("scans/d.pbm") + "glyphs: left out 1 bad scan and 1 late scan\n",
    }
  })
}

test "a scan that goes bad once the archive's folder is made is said to have changed"
    with scenarios {
  operation = each(1..=150)
  with_files(folders.rings, () => {
    packed = run_disturbed("pack scans box", operation, () => {
      has_begun = main_host().edit_disk((edit disk) => disk.is_folder("box"))
      if has_begun and read_file_bytes("box/a.pbm.page") is none {
        write_file("scans/a.pbm", cut_scan)
      }
    }) else return

    expect operation < 150  // So no operation was left out.
    expect packed
      == if read_file_bytes("scans/a.pbm") == cut_scan.bytes {
        refusal("scans/a.pbm: it changed while it was being packed")
      } else {
        CommandResult { stdout: rings_summary }
      }
  })
}

test "nothing is lost if a packed scan is removed, or written again with the same dots"
    with scenarios {
  (is_removed, operation) = (each(false, true), each(1..=150))
  with_files(folders.rings, () => {
    packed = run_disturbed("pack scans box", operation, () => {
      if read_file_bytes("box/a.pbm.page") is none { return }
      if is_removed { return remove_file("scans/a.pbm") }
      write_file("scans/a.pbm", bytes_of("scans/a.pbm") + ['\n'])
    }) else return

    expect operation < 150 and packed == CommandResult { stdout: rings_summary }
  })
}

test "there's no summary unless every scan that's left out can be named" with scenarios {
  lost_line = each(0..5)
  with_files(folders.rings, () => {
    for name in ["notes.txt", "b.pbm", "d.pbm"] { write_file("scans/{name}", cut_scan) }
    for _ in 0..lost_line { Stderr.write.answer_next(:done) }
    Stderr.write.answer_next(:failed(:full))
    packed = run_disturbed("pack --skip-bad scans box", 3, () => {
      for name in ["e.pbm", "f.pbm"] { write_file("scans/{name}", first_scan) }
    })

    // The first line is about notes.txt, which isn't a scan.
    expect packed?.exit_code == 1
      and packed?.stdout == if lost_line == 0 { rings_summary } else { "" }
  })
}
