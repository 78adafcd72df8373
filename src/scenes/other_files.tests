// What isn't a scan or a page is passed over, and nothing else is.
import server/scenarios { CommandResult, main_host, read_file, run_command, write_file }
import ../main { with_files }
import ./folders { first_raw, first_scan, rings_summary, second_raw }
import ./helpers { refusal }

test "a folder that's named like a scan is skipped" with scenarios {
  with_files(folders.words, () => {
    write_file("scans/old.pbm/c.pbm", first_scan)
    result = run_command("pack scans box")
    expect result.stderr == "glyphs: skipped old.pbm, which isn't a .pbm, .tif or .tiff file\n"
    expect result.exit_code == 0 and result.stdout.starts_with("pages: 2,")
  })
}

test "only files are scans or pages, whatever else is beside them" with scenarios {
  name = "c" + each("", ".pbm", ".PBM", ".page", ".pbm.page", ".pbm.txt")
  is_folder = each(false, true)
  is_scan = not is_folder and name.lower_ascii() == "c.pbm"
  with_files(folders.words, () => {
    write_file(if is_folder { "scans/{name}/d.pbm" } else { "scans/{name}" }, first_scan)
    write_file("box/folder-{name}/d.pbm.page", "mine")
    packed = run_command("pack scans box")
    expect packed.exit_code == 0 and packed.stdout.starts_with("pages: {2 + Int(is_scan)},")
    expect packed.stderr.contains("skipped {name},") == not is_scan
    expect run_command("unpack box out") == CommandResult {}
    expect read_file("out/a.pbm") == first_raw and read_file("out/b.PBM") == second_raw
    expect read_file("out/{name}") == if is_scan { some(first_raw) } else { none }
  })
}

test "a file that isn't a scan isn't a bad one" with scenarios {
  with_files(folders.rings, () => {
    write_file("scans/notes.txt", "scans 4")
    expect run_command("pack --skip-bad scans box") == CommandResult {
      stdout: rings_summary,
      stderr: "glyphs: skipped notes.txt, which isn't a .pbm, .tif or .tiff file\n",
    }
  })
}

test "a scan that can't be looked up isn't skipped" with scenarios {
  with_files(folders.words, () => {
    main_host().edit_disk((edit disk) => disk.denied = ["scans/a.pbm"])
    expect run_command("pack scans box") == refusal("scans/a.pbm: access is denied")
  })
}

test "scans in an inner folder aren't packed, and nothing is written without others"
    with scenarios {
  with_files([], () => {
    write_file("scans/notes.txt", "shelf 4")
    write_file("scans/inner/a.pbm", "P1 1 1 1")
    expect run_command("pack scans box") == refusal(
      "skipped inner, which isn't a .pbm, .tif or .tiff file\n"
        + "glyphs: skipped notes.txt, which isn't a .pbm, .tif or .tiff file\n"
        + "glyphs: scans: it has no .pbm, .tif or .tiff files"
    )

    expect not main_host().edit_disk((edit disk) => disk.is_folder("box"))
  })
}
