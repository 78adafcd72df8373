// Kills, power cuts, full or failing disks, and runs at the same time leave nothing partial.
import server/scenarios {
  CommandResult, check_all_or_nothing, check_concurrent, main_host, power_loss, read_file,
  run_command, set_disk_fault, write_file,
}
import ../main { with_archive, with_files }
import ../tiff/scanner { file_of, line_of }
import ./folders { archive_names, cut_line, cut_scan, first_scan, second_scan }
import ./helpers { files_in, size_of }

// A full disk is left to the next three tests. If a sync fails too, this check may start the second
// pack while the disk is still full, and then no program could finish.
test "whatever fails, a page is there whole or not at all, and a second pack finishes"
    with scenarios {
  with_files(folders.words, () => {
    check_all_or_nothing("pack scans box", reads: ["extract box/library box/b.PBM.page"], except: [
      :disk_full,
    ])
  })
}

test "if the disk fills at any of pack's three writes, a page is there whole or not at all"
    with scenarios {
  fault = "disk_full(write, {each(1..=3)})"
  with_files(folders.words, () => {
    check_all_or_nothing(
      "pack scans box",
      reads: ["extract box/library box/b.PBM.page"],
      replay: fault,
    )
  })
}

fn set_room(bytes: Int) {
  main_host().edit_disk((edit disk) => disk.free_bytes = bytes)
}

// Checks what a pack into `crate` left, against the archive that an undisturbed one made in `box`.
fn expect_safe_ending(first_run: CommandResult) {
  whole = files_in("box")
  expect whole.map(file => file.0) == archive_names.sorted()
  for _ in 0..2 {
    left = files_in("crate").filter(file => archive_names.has(file.0))
    expect left.all(file => whole.has(file))
    if not left.is_empty() { expect left.any(file => file.0 == "library") }
    if first_run.exit_code == 0 { expect left == whole }
    expect read_file("scans/a.pbm") == first_scan and read_file("scans/b.PBM") == second_scan
    power_loss()
  }

  set_disk_fault(:ok)
  set_room(1_000_000)
  expect run_command("pack scans crate").exit_code == 0
  power_loss()
  expect files_in("crate") == whole
}

test "with a full disk among the faults, no file is partial, and a pack with room finishes"
    with scenarios {
  with_archive(
    folders.words,
    () => expect_safe_ending(simulate(() => run_command("pack scans crate"))),
  )
}

// A search seldom tries two faults together. Here the disk is short of room from the start, so
// every other fault is tried with that.
test "if the disk fills partway through a file, none is left partial, whatever else fails"
    with scenarios {
  whole_count = each(0..3)
  with_archive(folders.words, () => {
    set_room(archive_names[..whole_count].sum(name => size_of("box/{name}")) + 9)
    first_run = simulate(() => run_command("pack scans crate"))
    expect first_run.exit_code != 0
    expect_safe_ending(first_run)
  })
}

test "whatever fails, a restored page is there whole or not at all" with scenarios {
  with_files(folders.words, () => {
    expect run_command("pack other box").exit_code == 0
    check_all_or_nothing("unpack box out")
  })
}

// As for PBM, this check may start the second pack on a disk that is still full, so that is left
// out.
test "whatever fails, a TIFF is packed and restored whole or not at all" with scenarios {
  set_time_limit(120s)
  with_files([], () => {
    write_file("register/a.tif", file_of([line_of("A"), line_of("B")]))
    if each(false, true) {
      reads: List<Text> = ["extract box/library box/a.tif.2.page"]
      check_all_or_nothing("pack register box", reads: reads, except: [:disk_full])
    } else {
      expect run_command("pack register box").exit_code == 0
      check_all_or_nothing("unpack box out")
    }
  })
}

// A run into `crate` either did the same, or stopped with no summary. A second one finishes.
fn expect_same_in_the_end(first_run: CommandResult, undisturbed: CommandResult) {
  expect undisturbed.stdout.starts_with("pages: 2,") and first_run.exit_code != 0
  expect files_in("box").map(file => file.0) == ["a.pbm.page", "c.tif.page", "library"]
  if not first_run.stdout.is_empty() {
    expect first_run.stdout == undisturbed.stdout and first_run.stderr.starts_with(cut_line)
    expect files_in("crate") == files_in("box")
  }

  expect run_command("pack --skip-bad scans crate") == undisturbed
  power_loss()
  expect files_in("crate") == files_in("box")
}

test "whatever cuts --skip-bad short, a second run finishes" with scenarios {
  set_time_limit(120s)
  with_files(folders.mixed, () => {
    undisturbed = run_command("pack --skip-bad scans box")
    first_run = simulate(() => run_command("pack --skip-bad scans crate"))
    set_disk_fault(:ok)
    set_room(1_000_000)
    expect_same_in_the_end(first_run, undisturbed)
  })
}

test "a full disk stops --skip-bad" with scenarios {
  with_files(folders.mixed, () => {
    undisturbed = run_command("pack --skip-bad scans box")
    set_room(9)
    first_run = run_command("pack --skip-bad scans crate")
    expect first_run == CommandResult {
      exit_code: 1,
      stderr: cut_line + "glyphs: crate/library: the disk is full\n",
    }

    set_room(1_000_000)
    expect_same_in_the_end(first_run, undisturbed)
  })
}

// Unlike a simulation, this also fails the calls that open and read the scans.
test "a failing disk doesn't make a good scan bad" with scenarios {
  set_time_limit(120s)
  call = each(0..=250)
  with_files(folders.mixed, () => {
    undisturbed = run_command("pack --skip-bad scans box")
    main_host().edit_disk((edit disk) => disk.failing_calls = [call])
    first_run = run_command("pack --skip-bad scans crate")
    is_unused =
      main_host().edit_disk((edit disk) => not replace(edit disk.failing_calls, []).is_empty())
    if call == 250 { expect is_unused }  // So no call was left out.
    expect_same_in_the_end(first_run, undisturbed)
  })
}

test "two packs into one folder don't mix their archives" with scenarios {
  set_time_limit(120s)
  second = each("scans", "other", "renamed")
  with_files(folders.words, () => {
    write_file("renamed/c.pbm", first_scan)
    write_file("renamed/d.pbm", second_scan)
    check_concurrent("pack scans box", "pack {second} box")
  })
}

test "two runs with --skip-bad into one folder don't mix their archives" with scenarios {
  set_time_limit(120s)
  with_files(folders.words, () => {
    write_file("scans/c.pbm", cut_scan)
    check_concurrent("pack --skip-bad scans box", "pack --skip-bad other box")
  })
}

test "a disk that has no locks can still be packed to" with scenarios {
  with_files(folders.words, () => {
    main_host().edit_disk((edit disk) => disk.has_flock = false)
    expect run_command("pack scans box").exit_code == 0
  })
}
