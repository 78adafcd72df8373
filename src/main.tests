// A scene runs the real main on a simulated machine. Those here are about the command line and the
// summary, and scenes/ has a file of them for each of the other rules.
import server/scenarios { CommandResult, run_command, write_file }
import ./scenes/folders { rings_summary }
import ./scenes/helpers { size_of }

pub fn with_files(files: [(Text, List<u8>)], scene: fn()) {
  scenarios.run(main, autostart: false, files: files.map(file => (file.0[..], file.1[..])), scene)
}

// The scene starts after the folder `scans` has been packed into `box`.
pub fn with_archive(files: [(Text, List<u8>)], scene: fn()) {
  with_files(files, () => {
    expect run_command("pack scans box").exit_code == 0
    scene()
  })
}

test "pack says what it made, and what it skipped" with scenarios {
  with_files(folders.words, () => {
    write_file("scans/c.png", "PNG")
    result = run_command("pack scans box")
    expect result == CommandResult {
      stdout: "pages: 2, in {size_of("box/a.pbm.page") + size_of("box/b.PBM.page")} bytes\n"
        + "shapes: 1, in a library of {size_of("box/library")} bytes\n"
        + "marks: 4, with 1 coded on their own\n",
      stderr: "glyphs: skipped c.png, which isn't a .pbm, .tif or .tiff file\n",
    }
  })
}

// The first mark starts a group, and the other two then elect a shape that isn't close to it.
test "a mark that leaves its group is counted as on its own" with scenarios {
  with_files([], () => {
    write_file("drift/a.pbm", "P1 1 1 0")
    write_file("drift/b.pbm", "P1 10 2 1001110101 1101110111")
    expect run_command("pack drift box").stdout.ends_with("marks: 3, with 1 coded on their own\n")
  })
}

test "a wrong command line exits with 2" with scenarios {
  with_files(folders.words, () => {
    result = run_command("pack scans")
    expect result.exit_code == 2 and result.stdout.is_empty()
  })
}

test "the help describes --skip-bad" with scenarios {
  with_files([], () => {
    expect run_command("--help").stdout.contains("--skip-bad")
    expect run_command("pack --help").stdout.contains("--skip-bad  name each bad scan")
  })
}

test "an archive's folder can be spelled in any way, whether or not it's there" with scenarios {
  path = each("box/.", "box/", "box/./", "box//.", "./box/./.", "scans/../box/.")
  with_files(folders.rings, () => {
    if each(false, true) { write_file("box/notes.txt", "mine") }
    for _ in 0..2 {
      expect run_command("pack scans/. {path}") == CommandResult { stdout: rings_summary }
    }

    expect run_command("extract box/library box/c.pbm.page")
      == CommandResult { stdout: "P4\n8 3\npQq" }
  })
}
