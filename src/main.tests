// A scene runs the real main on a simulated machine. Those here are about the command line and the
// summary, and scenes/ has a file of them for each of the other rules.
import server/scenarios {
  CommandResult, check_all_or_nothing, check_concurrent, main_host, power_loss, read_file,
  read_file_bytes, remove_file, run_command, set_disk_fault, write_file,
}
import ./scenes/folders {
  archive_names, cut_line, cut_scan, first_raw, first_scan, rings_summary, second_raw, second_scan,
}
import ./scenes/helpers {
  bytes_of, copy_file, files_in, flip_a_bit, printed_tiff, refusal, size_of, swap_files,
  unpack_refusal,
}
import ./scenes/tiny_scans { Slot, TinyScans, pack_tiny_scans }
import ./tiff/output
import ./tiff/samples
import ./tiff/scanner { file_of, line_of }

pub fn with_files(files: [(Text, List<u8>)], scene: fn()) {
  scenarios.run(main, autostart: false, files: files.map(file => (file.0[..], file.1[..])), scene)
}

// The scene starts after the folder `scans` has been packed into `box`.
pub fn with_archive(files: [(Text, List<u8>)], scene: fn()) {
  with_files(files, () => {
    expect run_command("pack scans box").exit_code == 0
    scene()
  })
}

test "pack says what it made, and what it skipped" with scenarios {
  with_files(folders.words, () => {
    write_file("scans/c.png", "PNG")
    result = run_command("pack scans box")
    expect result == CommandResult {
      stdout: "pages: 2, in {size_of("box/a.pbm.page") + size_of("box/b.PBM.page")} bytes\n"
        + "shapes: 1, in a library of {size_of("box/library")} bytes\n"
        + "marks: 4, with 1 coded on their own\n",
      stderr: "glyphs: skipped c.png, which isn't a .pbm, .tif or .tiff file\n",
    }
  })
}

// The first mark starts a group, and the other two then elect a shape that isn't close to it.
test "a mark that leaves its group is counted as on its own" with scenarios {
  with_files([], () => {
    write_file("drift/a.pbm", "P1 1 1 0")
    write_file("drift/b.pbm", "P1 10 2 1001110101 1101110111")
    expect run_command("pack drift box").stdout.ends_with("marks: 3, with 1 coded on their own\n")
  })
}

test "damage and mix-ups are refused, with no output" with scenarios {
  with_archive(folders.words, () => {
    expect run_command("pack other crate").exit_code == 0
    expect run_command("extract crate/library box/a.pbm.page")
      == refusal("box/a.pbm.page: it was coded with a different library")
    expect run_command("extract box/a.pbm.page box/library")
      == refusal("box/a.pbm.page: it isn't a library of shapes")
    expect run_command("extract box/library scans/a.pbm")
      == refusal("scans/a.pbm: it isn't a coded page")
    expect run_command("extract box/library x") == refusal("x: no such file or folder")
    flip_a_bit("box/a.pbm.page")
    expect run_command("extract box/library box/a.pbm.page")
      == refusal("box/a.pbm.page: it's damaged")
    flip_a_bit("box/library")
    expect run_command("extract box/library box/b.PBM.page") == refusal("box/library: it's damaged")
  })
}

// What pack says of the files in `box` that are in its way.
fn refusal_of(strays: [Text] = [], unlike: [Text] = []) -> CommandResult {
  lines = strays.map(name => "box/{name}: it already exists, and isn't a page of these scans")
    + unlike.map(name => "box/{name}: it already exists, with other contents")
  refusal(lines.join("\nglyphs: "))
}

test "packing over another archive leaves it as it was" with scenarios {
  with_archive(folders.words, () => {
    before = read_file_bytes("box/library")
    expect run_command("pack other box")
      == refusal_of(strays: archive_names[1..], unlike: ["library"])
    for name in ["a.pbm", "b.PBM"] { write_file("other/{name}", first_scan) }
    expect run_command("pack other box") == refusal_of(unlike: archive_names)
    expect read_file_bytes("box/library") == before and read_file_bytes("box/c.pbm.page") is none
    expect run_command("pack scans box").exit_code == 0
  })
}

test "packing the same scans under other names leaves an archive as it was" with scenarios {
  with_archive(folders.words, () => {
    write_file("renamed/c.pbm", first_scan)
    write_file("renamed/d.pbm", second_scan)
    expect run_command("pack renamed box")
      == refusal_of(strays: archive_names[1..], unlike: ["library"])
    expect read_file_bytes("box/c.pbm.page") is none
  })
}

// What a folder may have under a name. Scans with no marks all give the same shapes.
const possible_scans: List<Text?> = [none, first_scan, "P1 1 1 0", "P1 2 1 00"]

fn write_scans(folder: Str, choices: [Text?]) {
  for number, choice in choices {
    if choice is some(scan) { write_file("{folder}/{number}.pbm", scan) }
  }
}

test "an archive accepts just the scans that it was made from, and never changes" with scenarios {
  (first, second) = (
    [each(possible_scans[1..]), each(possible_scans)],
    [each(possible_scans), each(possible_scans)],
  )
  paths = ["box/library", "box/0.pbm.page", "box/1.pbm.page"]
  with_files([], () => {
    write_scans("first", first)
    write_scans("second", second)
    expect run_command("pack first box").exit_code == 0
    before = paths.map(path => read_file_bytes(path))
    expect run_command("pack second box").exit_code == Int(first != second)
    expect paths.map(path => read_file_bytes(path)) == before
  })
}

// That's enough for a core to have several pages under way at once.
test "a page that's refused doesn't disturb those that are being saved beside it" with scenarios {
  with_files([], () => {
    for number in 0..150 { write_file("many/{number}.pbm", first_scan) }
    expect run_command("pack many box").exit_code == 0
    write_file("out/0.pbm", "mine")
    expect run_command("unpack box out") == refusal(
      "out/0.pbm: it already exists, with other contents\nglyphs: not every page was restored"
    )

    for number in 1..150 { expect read_file("out/{number}.pbm") == first_raw }
  })
}

test "one bad page doesn't cost the others" with scenarios {
  with_archive(folders.words, () => {
    match each(0..3) {
      0 => {
        flip_a_bit("box/a.pbm.page")
        expect_only_second_page("box/a.pbm.page: it's damaged")
        expect read_file("out/a.pbm") is none
      }
      1 => {
        remove_file("box/a.pbm.page")
        expect_only_second_page("box/a.pbm.page: it's missing")
      }
      else => {
        write_file("out/a.pbm", "mine")
        expect_only_second_page("out/a.pbm: it already exists, with other contents")
        expect read_file("out/a.pbm") == "mine"
      }
    }
  })
}

fn expect_only_second_page(problem: Str) {
  expect run_command("unpack box out") == refusal("{problem}\nglyphs: not every page was restored")
  expect read_file("out/b.PBM") == second_raw
}

test "a page that's copied over another doesn't come back under that name" with scenarios {
  problem = "box/b.pbm.page: it holds another page, which was packed as a.pbm.page"
  with_archive(folders.letters, () => {
    copy_file("box/a.pbm.page", "box/b.pbm.page")
    expect run_command("unpack box out") == unpack_refusal([problem])
    expect read_file("out/a.pbm") == "P4\n8 1\nA" and read_file("out/b.pbm") is none
    expect run_command("extract box/library box/b.pbm.page") == refusal(problem)
  })
}

test "a copy of one page doesn't hide the loss of another" with scenarios {
  with_archive(folders.letters, () => {
    remove_file("box/b.pbm.page")
    copy_file("box/a.pbm.page", "box/a copy.pbm.page")
    expect run_command("unpack box out") == unpack_refusal([
      "box/a copy.pbm.page: it holds another page, which was packed as a.pbm.page",
      "box/b.pbm.page: it's missing",
    ])

    expect read_file("out/a.pbm") == "P4\n8 1\nA" and read_file("out/a copy.pbm") is none
  })
}

test "two pages whose names were swapped are refused until they're put back" with scenarios {
  with_archive(folders.letters, () => {
    swap_files("box/a.pbm.page", "box/b.pbm.page")
    expect run_command("unpack box out") == unpack_refusal([
      "box/a.pbm.page: it holds another page, which was packed as b.pbm.page",
      "box/b.pbm.page: it holds another page, which was packed as a.pbm.page",
    ])

    expect read_file("out/a.pbm") is none and read_file("out/b.pbm") is none
    swap_files("box/a.pbm.page", "box/b.pbm.page")
    expect run_command("unpack box out") == CommandResult {}
    expect read_file("out/a.pbm") == "P4\n8 1\nA" and read_file("out/b.pbm") == "P4\n8 1\nB"
  })
}

test "another archive's page is refused, even if the name and the shapes are the same"
    with scenarios {
  with_files([], () => {
    write_file("x/a.pbm", "P1 8 1 00000000")
    write_file("y/a.pbm", "P1 16 1 0000000000000000")
    expect run_command("pack x bx").exit_code == 0 and run_command("pack y by").exit_code == 0
    expect run_command("extract bx/library by/a.pbm.page")
      == refusal("by/a.pbm.page: it isn't one of this archive's pages")
    expect run_command("extract by/library by/a.pbm.page")
      == CommandResult { stdout: "P4\n16 1\n\u{0}\u{0}" }
  })
}

test "extract judges a file by its own name, wherever it and the library are" with scenarios {
  folder = each("", "moved/", "b.pbm.page/")
  with_archive(folders.letters, () => {
    copy_file("box/library", "shapes")
    for name in ["a.pbm.page", "b.pbm", "b.pbm.page.eml", "b.pbm.PAGE", "page"] {
      copy_file("box/a.pbm.page", folder + name)
      expect run_command("extract shapes {folder}{name}") == CommandResult { stdout: "P4\n8 1\nA" }
    }

    for name in ["b.pbm.page", "a.page", "A.pbm.page", "aa.pbm.page", "a.pbm.page.page", ".page"] {
      copy_file("box/a.pbm.page", folder + name)
      expect run_command("extract shapes {folder}{name}")
        == refusal("{folder}{name}: it holds another page, which was packed as a.pbm.page")
    }
  })
}

type Mishap = lose(Slot) | duplicate(Slot, Slot) | rename(Slot, Slot) | bring_in(Slot, Slot)

fn befall(mishap: Mishap) {
  match mishap {
    :lose(slot) => _ = take_out(slot)
    :duplicate(from, to) => put_in(to, read_file_bytes(from.file_in("box")))
    :rename(from, to) => put_in(to, take_out(from))
    :bring_in(from, to) => put_in(to, read_file_bytes(from.file_in("crate")))
  }
}

fn take_out(slot: Slot) -> List<u8>? {
  bytes = try read_file_bytes(slot.file_in("box"))
  remove_file(slot.file_in("box"))
  bytes
}

fn put_in(slot: Slot, file: List<u8>?) {
  if file is some(bytes) { write_file(slot.file_in("box"), bytes) }
}

// This knows nothing of the format. A file is good if it has the bytes that pack gave that name.
test "whatever befalls an archive's files, each name gives its own dots or is reported" (
  own: TinyScans,
  other: TinyScans,
  mishaps: [Mishap; 3],
) with scenarios {
  with_files([], () => {
    pack_tiny_scans(own, "box")
    pack_tiny_scans(other, "crate")
    packed = Slot.all.map(slot => read_file_bytes(slot.file_in("box")))
    for mishap in mishaps { befall(mishap) }

    found = Slot.all.map(slot => read_file_bytes(slot.file_in("box")))
    unpacked = run_command("unpack box out")
    expect unpacked.exit_code == Int(found != packed)
    for i, slot in Slot.all {
      path = slot.file_in("box")
      dots = if found[i] == packed[i] { own.get(i).map(scan => scan.raw) } else { none }
      expect read_file("out/{slot.scan}") == dots
      expect unpacked.stderr.contains("{path}: ") == (found[i] != packed[i])
      extracted = run_command("extract box/library {path}")
      expect extracted.exit_code == Int(dots is none) and extracted.stdout == (dots else "")

      write_file("mailed", found[i] else continue)
      mailed = run_command("extract box/library mailed")
      if packed.find(found[i]) is some(number) {
        expect mailed == CommandResult { stdout: own[number].raw }
        home = "{Slot.all[number].scan}.page"
        if number != i {
          expect extracted == refusal("{path}: it holds another page, which was packed as {home}")
          expect unpacked.stderr.contains(extracted.stderr)
        }
      } else {
        expect mailed.exit_code == 1 and mailed.stdout.is_empty()
      }
    }
  })
}

// A full disk is left to the next three tests. If a sync fails too, this check may start the second
// pack while the disk is still full, and then no program could finish.
test "whatever fails, a page is there whole or not at all, and a second pack finishes"
    with scenarios {
  with_files(folders.words, () => {
    check_all_or_nothing("pack scans box", reads: ["extract box/library box/b.PBM.page"], except: [
      :disk_full,
    ])
  })
}

test "if the disk fills at any of pack's three writes, a page is there whole or not at all"
    with scenarios {
  fault = "disk_full(write, {each(1..=3)})"
  with_files(folders.words, () => {
    check_all_or_nothing(
      "pack scans box",
      reads: ["extract box/library box/b.PBM.page"],
      replay: fault,
    )
  })
}

fn set_room(bytes: Int) {
  main_host().edit_disk((edit disk) => disk.free_bytes = bytes)
}

// Checks what a pack into `crate` left, against the archive that an undisturbed one made in `box`.
fn expect_safe_ending(first_run: CommandResult) {
  whole = files_in("box")
  expect whole.map(file => file.0) == archive_names.sorted()
  for _ in 0..2 {
    left = files_in("crate").filter(file => archive_names.has(file.0))
    expect left.all(file => whole.has(file))
    if not left.is_empty() { expect left.any(file => file.0 == "library") }
    if first_run.exit_code == 0 { expect left == whole }
    expect read_file("scans/a.pbm") == first_scan and read_file("scans/b.PBM") == second_scan
    power_loss()
  }

  set_disk_fault(:ok)
  set_room(1_000_000)
  expect run_command("pack scans crate").exit_code == 0
  power_loss()
  expect files_in("crate") == whole
}

test "with a full disk among the faults, no file is partial, and a pack with room finishes"
    with scenarios {
  with_archive(
    folders.words,
    () => expect_safe_ending(simulate(() => run_command("pack scans crate"))),
  )
}

// A search seldom tries two faults together. Here the disk is short of room from the start, so
// every other fault is tried with that.
test "if the disk fills partway through a file, none is left partial, whatever else fails"
    with scenarios {
  whole_count = each(0..3)
  with_archive(folders.words, () => {
    set_room(archive_names[..whole_count].sum(name => size_of("box/{name}")) + 9)
    first_run = simulate(() => run_command("pack scans crate"))
    expect first_run.exit_code != 0
    expect_safe_ending(first_run)
  })
}

test "whatever fails, a restored page is there whole or not at all" with scenarios {
  with_files(folders.words, () => {
    expect run_command("pack other box").exit_code == 0
    check_all_or_nothing("unpack box out")
  })
}

test "two packs into one folder don't mix their archives" with scenarios {
  set_time_limit(120s)
  second = each("scans", "other", "renamed")
  with_files(folders.words, () => {
    write_file("renamed/c.pbm", first_scan)
    write_file("renamed/d.pbm", second_scan)
    check_concurrent("pack scans box", "pack {second} box")
  })
}

test "a disk that has no locks can still be packed to" with scenarios {
  with_files(folders.words, () => {
    main_host().edit_disk((edit disk) => disk.has_flock = false)
    expect run_command("pack scans box").exit_code == 0
  })
}

test "extract --tiff refuses a page under another's name, but not a mailed copy" with scenarios {
  with_archive(folders.letters, () => {
    for name in ["box/b.pbm.page", "mailed"] { copy_file("box/a.pbm.page", name) }
    expect run_command("extract --tiff box/library mailed") == printed_tiff("P4 8 1 A")
    expect run_command("extract --tiff box/library box/b.pbm.page")
      == refusal("box/b.pbm.page: it holds another page, which was packed as a.pbm.page")
  })
}

fn expect_all_but_the_book(problems: [Text]) {
  expect run_command("unpack box out") == unpack_refusal(problems)
  expect read_file_bytes("out/book.TIFF") is none
  expect read_file_bytes("out/one.tif") is not none and read_file("out/old.pbm") == "P4\n8 1\nA"
}

test "a TIFF that has lost a middle page isn't restored, but its others can be extracted"
    with scenarios {
  with_archive(folders.tiffs, () => {
    remove_file("box/book.TIFF.2.page")
    expect_all_but_the_book(["box/book.TIFF.2.page: it's missing"])
    expect run_command("extract box/library box/book.TIFF.3.page")
      == CommandResult { stdout: "P4\n16 2\nABCD" }

    flip_a_bit("box/book.TIFF.3.page")
    expect_all_but_the_book([
      "box/book.TIFF.3.page: it's damaged",
      "box/book.TIFF.2.page: it's missing",
    ])
  })
}

test "a TIFF with two pages swapped isn't restored until they're put back" with scenarios {
  with_archive(folders.tiffs, () => {
    swap_files("box/book.TIFF.1.page", "box/book.TIFF.3.page")
    expect_all_but_the_book([
      "box/book.TIFF.1.page: it holds another page, which was packed as book.TIFF.3.page",
      "box/book.TIFF.3.page: it holds another page, which was packed as book.TIFF.1.page",
    ])

    swap_files("box/book.TIFF.1.page", "box/book.TIFF.3.page")
    expect run_command("unpack box out") == CommandResult {}
  })
}

test "a stray page is reported, and isn't added to a TIFF or saved in its place" with scenarios {
  name = each("book.TIFF", "book.TIFF.4", "book.TIFF.01")
  with_archive(folders.tiffs, () => {
    copy_file("box/book.TIFF.1.page", "box/{name}.page")
    expect run_command("unpack box out") == unpack_refusal([
      "box/{name}.page: it holds another page, which was packed as book.TIFF.1.page",
    ])

    expect output.pages_in(bytes_of("out/book.TIFF")).map(pages => pages.size) == 3
  })
}

test "a TIFF doesn't replace the scan that it came from" with scenarios {
  with_archive(folders.tiffs, () => {
    write_file("out/book.TIFF", samples.book)
    expect run_command("unpack box out")
      == unpack_refusal(["out/book.TIFF: it already exists, with other contents"])
    expect bytes_of("out/book.TIFF") == samples.book and read_file_bytes("out/one.tif") is not none
  })
}

// Each page of the TIFF has the same dots, and is told from the others by its orientation.
test "whichever files a TIFF's pages are given, it comes back only if each has its own"
    with scenarios {
  set_time_limit(120s)
  given = [each(0..4), each(0..4), each(0..4)]
  paths = [1, 2, 3].map(number => "box/c.tif.{number}.page")
  with_files(folders.words, () => {
    write_file(
      "scans/c.tif",
      file_of([1, 2, 3].map(turn => line_of("A").having(:orientation, :short, [turn]))),
    )
    expect run_command("pack scans box").exit_code == 0
    packed = paths.map(path => bytes_of(path))
    for i, path in paths {
      if packed.get(given[i]) is some(bytes) { write_file(path, bytes) } else { remove_file(path) }
    }

    unpacked = run_command("unpack box out")
    for i, path in paths {
      expect unpacked.stderr.contains("{path}: ") == (given[i] != i)
    }

    expect unpacked.exit_code == Int(given != [0, 1, 2])
    expect (read_file_bytes("out/c.tif") is none) == (given != [0, 1, 2])
    expect read_file("out/a.pbm") == first_raw
  })
}

// As for PBM, this check may start the second pack on a disk that is still full, so that is left
// out.
test "whatever fails, a TIFF is packed and restored whole or not at all" with scenarios {
  set_time_limit(120s)
  with_files([], () => {
    write_file("register/a.tif", file_of([line_of("A"), line_of("B")]))
    if each(false, true) {
      reads: List<Text> = ["extract box/library box/a.tif.2.page"]
      check_all_or_nothing("pack register box", reads: reads, except: [:disk_full])
    } else {
      expect run_command("pack register box").exit_code == 0
      check_all_or_nothing("unpack box out")
    }
  })
}

test "a scan that's mended later can't join the archive" with scenarios {
  with_files(folders.rings, () => {
    write_file("scans/b.pbm", cut_scan)
    expect run_command("pack --skip-bad scans box").stdout == rings_summary
    write_file("scans/b.pbm", first_scan)
    expect run_command("pack --skip-bad scans box")
      == refusal_of(unlike: ["library", "a.pbm.page", "c.pbm.page"])
    expect run_command("unpack box out") == CommandResult {}
  })
}

test "the help describes --skip-bad" with scenarios {
  with_files([], () => {
    expect run_command("--help").stdout.contains("--skip-bad")
    expect run_command("pack --help").stdout.contains("--skip-bad  name each bad scan")
  })
}

// A run into `crate` either did the same, or stopped with no summary. A second one finishes.
fn expect_same_in_the_end(first_run: CommandResult, undisturbed: CommandResult) {
  expect undisturbed.stdout.starts_with("pages: 2,") and first_run.exit_code != 0
  if not first_run.stdout.is_empty() {
    expect first_run.stdout == undisturbed.stdout and first_run.stderr.starts_with(cut_line)
    expect files_in("crate") == files_in("box")
  }

  expect run_command("pack --skip-bad scans crate") == undisturbed
  power_loss()
  expect files_in("crate") == files_in("box")
}

test "whatever cuts --skip-bad short, a second run finishes" with scenarios {
  set_time_limit(120s)
  with_files(folders.mixed, () => {
    undisturbed = run_command("pack --skip-bad scans box")
    first_run = simulate(() => run_command("pack --skip-bad scans crate"))
    set_disk_fault(:ok)
    set_room(1_000_000)
    expect_same_in_the_end(first_run, undisturbed)
  })
}

test "a full disk stops --skip-bad" with scenarios {
  with_files(folders.mixed, () => {
    undisturbed = run_command("pack --skip-bad scans box")
    set_room(9)
    first_run = run_command("pack --skip-bad scans crate")
    expect first_run == CommandResult {
      exit_code: 1,
      stderr: cut_line + "glyphs: crate/library: the disk is full\n",
    }

    set_room(1_000_000)
    expect_same_in_the_end(first_run, undisturbed)
  })
}

// Unlike a simulation, this also fails the calls that open and read the scans.
test "a failing disk doesn't make a good scan bad" with scenarios {
  set_time_limit(120s)
  call = each(0..=250)
  with_files(folders.mixed, () => {
    undisturbed = run_command("pack --skip-bad scans box")
    main_host().edit_disk((edit disk) => disk.failing_calls = [call])
    first_run = run_command("pack --skip-bad scans crate")
    is_unused =
      main_host().edit_disk((edit disk) => not replace(edit disk.failing_calls, []).is_empty())
    if call == 250 { expect is_unused }  // So no call was left out.
    expect_same_in_the_end(first_run, undisturbed)
  })
}

test "two runs with --skip-bad into one folder don't mix their archives" with scenarios {
  set_time_limit(120s)
  with_files(folders.words, () => {
    write_file("scans/c.pbm", cut_scan)
    check_concurrent("pack --skip-bad scans box", "pack --skip-bad other box")
  })
}

test "a lost library can be made again, even after other scans were refused" with scenarios {
  with_files([], () => {
    write_file("one/50.pbm", "P1 8 1 01000001")
    for number in 10..=50 { write_file("two/{number}.pbm", "P1 8 1 01110111") }
    expect run_command("pack one box").exit_code == 0
    whole = files_in("box")
    remove_file("box/library")
    expect run_command("pack two box") == refusal_of(unlike: ["50.pbm.page"])
    expect run_command("pack one box").exit_code == 0 and files_in("box") == whole
  })
}

test "no library is written if a page's file isn't a page at all" with scenarios {
  with_files(folders.rings, () => {
    write_file("box/c.pbm.page", "not a page")
    expect run_command("pack scans box") == refusal_of(unlike: ["c.pbm.page"])
    expect run_command("extract box/library box/c.pbm.page")
      == refusal("box/library: no such file or folder")
  })
}

// What a folder may have where pack would put a file.
type Leftover = nothing | own | foreign | misnamed | damaged | junk | folder

fn leave(leftover: Leftover, name: Str) {
  match leftover {
    :nothing => {}
    :own => if read_file_bytes("own/{name}") is some(file) { write_file("box/{name}", file) }
    :foreign => if read_file_bytes("crate/{name}") is some(file) { write_file("box/{name}", file) }
    :misnamed => copy_file("own/a.pbm.page", "box/{name}")
    :damaged => write_file("box/{name}", (read_file_bytes("own/{name}") else return) + [0])
    :junk => write_file("box/{name}", "")
    :folder => if read_file_bytes("own/{name}") is not none { write_file("box/{name}/x", "mine") }
  }
}

// This knows nothing of the format. A file is in the way unless a pack into a new folder makes it.
test "whatever a folder holds, pack finishes the archive, or names what's in the way and writes nothing" (
  own: TinyScans,
  other: TinyScans,
  leftovers: [Leftover; 4],
) with scenarios {
  names = ["library", "a.pbm.page", "b.pbm.page", "c.pbm.page"]
  with_files([], () => {
    pack_tiny_scans(own, "own")
    pack_tiny_scans(other, "crate")
    for i, name in names { leave(leftovers[i], name) }

    (wanted, before) = (files_in("own"), files_in("box"))
    in_the_way =
      before.filter(file => not wanted.has(file)).map(file => copy file.0.trim_suffix("/x"))
    packed = run_command("pack own-scans box")
    for name in names {
      expect packed.stderr.contains("box/{name}: ") == in_the_way.has(name)
    }

    if in_the_way.is_empty() {
      expect packed.exit_code == 0 and files_in("box") == wanted
    } else {
      expect packed.exit_code == 1 and packed.stdout.is_empty() and files_in("box") == before
    }
  })
}

test "an archive's folder can be spelled in any way, whether or not it's there" with scenarios {
  path = each("box/.", "box/", "box/./", "box//.", "./box/./.", "scans/../box/.")
  with_files(folders.rings, () => {
    if each(false, true) { write_file("box/notes.txt", "mine") }
    for _ in 0..2 {
      expect run_command("pack scans/. {path}") == CommandResult { stdout: rings_summary }
    }

    expect run_command("extract box/library box/c.pbm.page")
      == CommandResult { stdout: "P4\n8 3\npQq" }
  })
}
