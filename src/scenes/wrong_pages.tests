// A page that's damaged, lost or under the wrong name is reported, and never comes back as another.
import server/scenarios {
  CommandResult, read_file, read_file_bytes, remove_file, run_command, write_file,
}
import ../main { with_archive, with_files }
import ../tiff/output
import ../tiff/scanner { file_of, line_of }
import ./folders { first_raw, second_raw }
import ./helpers {
  bytes_of, copy_file, flip_a_bit, printed_tiff, refusal, swap_files, unpack_refusal,
}
import ./tiny_scans { Slot, TinyScans, pack_tiny_scans }

test "damage and mix-ups are refused, with no output" with scenarios {
  with_archive(folders.words, () => {
    expect run_command("pack other crate").exit_code == 0
    expect run_command("extract crate/library box/a.pbm.page")
      == refusal("box/a.pbm.page: it was coded with a different library")
    expect run_command("extract box/a.pbm.page box/library")
      == refusal("box/a.pbm.page: it isn't a library of shapes")
    expect run_command("extract box/library scans/a.pbm")
      == refusal("scans/a.pbm: it isn't a coded page")
    expect run_command("extract box/library x") == refusal("x: no such file or folder")
    flip_a_bit("box/a.pbm.page")
    expect run_command("extract box/library box/a.pbm.page")
      == refusal("box/a.pbm.page: it's damaged")
    flip_a_bit("box/library")
    expect run_command("extract box/library box/b.PBM.page") == refusal("box/library: it's damaged")
  })
}

test "one bad page doesn't cost the others" with scenarios {
  with_archive(folders.words, () => {
    match each(0..3) {
      0 => {
        flip_a_bit("box/a.pbm.page")
        expect_only_second_page("box/a.pbm.page: it's damaged")
        expect read_file("out/a.pbm") is none
      }
      1 => {
        remove_file("box/a.pbm.page")
        expect_only_second_page("box/a.pbm.page: it's missing")
      }
      else => {
        write_file("out/a.pbm", "mine")
        expect_only_second_page("out/a.pbm: it already exists, with other contents")
        expect read_file("out/a.pbm") == "mine"
      }
    }
  })
}

fn expect_only_second_page(problem: Str) {
  expect run_command("unpack box out") == refusal("{problem}\nglyphs: not every page was restored")
  expect read_file("out/b.PBM") == second_raw
}

test "a page that's copied over another doesn't come back under that name" with scenarios {
  problem = "box/b.pbm.page: it holds another page, which was packed as a.pbm.page"
  with_archive(folders.letters, () => {
    copy_file("box/a.pbm.page", "box/b.pbm.page")
    expect run_command("unpack box out") == unpack_refusal([problem])
    expect read_file("out/a.pbm") == "P4\n8 1\nA" and read_file("out/b.pbm") is none
    expect run_command("extract box/library box/b.pbm.page") == refusal(problem)
  })
}

test "a copy of one page doesn't hide the loss of another" with scenarios {
  with_archive(folders.letters, () => {
    remove_file("box/b.pbm.page")
    copy_file("box/a.pbm.page", "box/a copy.pbm.page")
    expect run_command("unpack box out") == unpack_refusal([
      "box/a copy.pbm.page: it holds another page, which was packed as a.pbm.page",
      "box/b.pbm.page: it's missing",
    ])

    expect read_file("out/a.pbm") == "P4\n8 1\nA" and read_file("out/a copy.pbm") is none
  })
}

test "two pages whose names were swapped are refused until they're put back" with scenarios {
  with_archive(folders.letters, () => {
    swap_files("box/a.pbm.page", "box/b.pbm.page")
    expect run_command("unpack box out") == unpack_refusal([
      "box/a.pbm.page: it holds another page, which was packed as b.pbm.page",
      "box/b.pbm.page: it holds another page, which was packed as a.pbm.page",
    ])

    expect read_file("out/a.pbm") is none and read_file("out/b.pbm") is none
    swap_files("box/a.pbm.page", "box/b.pbm.page")
    expect run_command("unpack box out") == CommandResult {}
    expect read_file("out/a.pbm") == "P4\n8 1\nA" and read_file("out/b.pbm") == "P4\n8 1\nB"
  })
}

test "another archive's page is refused, even if the name and the shapes are the same"
    with scenarios {
  with_files([], () => {
    write_file("x/a.pbm", "P1 8 1 00000000")
    write_file("y/a.pbm", "P1 16 1 0000000000000000")
    expect run_command("pack x bx").exit_code == 0 and run_command("pack y by").exit_code == 0
    expect run_command("extract bx/library by/a.pbm.page")
      == refusal("by/a.pbm.page: it isn't one of this archive's pages")
    expect run_command("extract by/library by/a.pbm.page")
      == CommandResult { stdout: "P4\n16 1\n\u{0}\u{0}" }
  })
}

test "extract judges a file by its own name, wherever it and the library are" with scenarios {
  folder = each("", "moved/", "b.pbm.page/")
  with_archive(folders.letters, () => {
    copy_file("box/library", "shapes")
    for name in ["a.pbm.page", "b.pbm", "b.pbm.page.eml", "b.pbm.PAGE", "page"] {
      copy_file("box/a.pbm.page", folder + name)
      expect run_command("extract shapes {folder}{name}") == CommandResult { stdout: "P4\n8 1\nA" }
    }

    for name in ["b.pbm.page", "a.page", "A.pbm.page", "aa.pbm.page", "a.pbm.page.page", ".page"] {
      copy_file("box/a.pbm.page", folder + name)
      expect run_command("extract shapes {folder}{name}")
        == refusal("{folder}{name}: it holds another page, which was packed as a.pbm.page")
    }
  })
}

test "extract --tiff refuses a page under another's name, but not a mailed copy" with scenarios {
  with_archive(folders.letters, () => {
    for name in ["box/b.pbm.page", "mailed"] { copy_file("box/a.pbm.page", name) }
    expect run_command("extract --tiff box/library mailed") == printed_tiff("P4 8 1 A")
    expect run_command("extract --tiff box/library box/b.pbm.page")
      == refusal("box/b.pbm.page: it holds another page, which was packed as a.pbm.page")
  })
}

fn expect_all_but_the_book(problems: [Text]) {
  expect run_command("unpack box out") == unpack_refusal(problems)
  expect read_file_bytes("out/book.TIFF") is none
  expect read_file_bytes("out/one.tif") is not none and read_file("out/old.pbm") == "P4\n8 1\nA"
}

test "a TIFF that has lost a middle page isn't restored, but its others can be extracted"
    with scenarios {
  with_archive(folders.tiffs, () => {
    remove_file("box/book.TIFF.2.page")
    expect_all_but_the_book(["box/book.TIFF.2.page: it's missing"])
    expect run_command("extract box/library box/book.TIFF.3.page")
      == CommandResult { stdout: "P4\n16 2\nABCD" }

    flip_a_bit("box/book.TIFF.3.page")
    expect_all_but_the_book([
      "box/book.TIFF.3.page: it's damaged",
      "box/book.TIFF.2.page: it's missing",
    ])
  })
}

test "a TIFF with two pages swapped isn't restored until they're put back" with scenarios {
  with_archive(folders.tiffs, () => {
    swap_files("box/book.TIFF.1.page", "box/book.TIFF.3.page")
    expect_all_but_the_book([
      "box/book.TIFF.1.page: it holds another page, which was packed as book.TIFF.3.page",
      "box/book.TIFF.3.page: it holds another page, which was packed as book.TIFF.1.page",
    ])

    swap_files("box/book.TIFF.1.page", "box/book.TIFF.3.page")
    expect run_command("unpack box out") == CommandResult {}
  })
}

test "a stray page is reported, and isn't added to a TIFF or saved in its place" with scenarios {
  name = each("book.TIFF", "book.TIFF.4", "book.TIFF.01")
  with_archive(folders.tiffs, () => {
    copy_file("box/book.TIFF.1.page", "box/{name}.page")
    expect run_command("unpack box out") == unpack_refusal([
      "box/{name}.page: it holds another page, which was packed as book.TIFF.1.page",
    ])

    expect output.pages_in(bytes_of("out/book.TIFF")).map(pages => pages.size) == 3
  })
}

// Each page of the TIFF has the same dots, and is told from the others by its orientation.
test "whichever files a TIFF's pages are given, it comes back only if each has its own"
    with scenarios {
  set_time_limit(120s)
  given = [each(0..4), each(0..4), each(0..4)]
  paths = [1, 2, 3].map(number => "box/c.tif.{number}.page")
  with_files(folders.words, () => {
    write_file(
      "scans/c.tif",
      file_of([1, 2, 3].map(turn => line_of("A").having(:orientation, :short, [turn]))),
    )
    expect run_command("pack scans box").exit_code == 0
    packed = paths.map(path => bytes_of(path))
    for i, path in paths {
      if packed.get(given[i]) is some(bytes) { write_file(path, bytes) } else { remove_file(path) }
    }

    unpacked = run_command("unpack box out")
    for i, path in paths {
      expect unpacked.stderr.contains("{path}: ") == (given[i] != i)
    }

    expect unpacked.exit_code == Int(given != [0, 1, 2])
    expect (read_file_bytes("out/c.tif") is none) == (given != [0, 1, 2])
    expect read_file("out/a.pbm") == first_raw
  })
}

type Mishap = lose(Slot) | duplicate(Slot, Slot) | rename(Slot, Slot) | bring_in(Slot, Slot)

fn befall(mishap: Mishap) {
  match mishap {
    :lose(slot) => _ = take_out(slot)
    :duplicate(from, to) => put_in(to, read_file_bytes(from.file_in("box")))
    :rename(from, to) => put_in(to, take_out(from))
    :bring_in(from, to) => put_in(to, read_file_bytes(from.file_in("crate")))
  }
}

fn take_out(slot: Slot) -> List<u8>? {
  bytes = try read_file_bytes(slot.file_in("box"))
  remove_file(slot.file_in("box"))
  bytes
}

fn put_in(slot: Slot, file: List<u8>?) {
  if file is some(bytes) { write_file(slot.file_in("box"), bytes) }
}

// This knows nothing of the format. A file is good if it has the bytes that pack gave that name.
test "whatever befalls an archive's files, each name gives its own dots or is reported" (
  own: TinyScans,
  other: TinyScans,
  mishaps: [Mishap; 3],
) with scenarios {
  with_files([], () => {
    pack_tiny_scans(own, "box")
    pack_tiny_scans(other, "crate")
    packed = Slot.all.map(slot => read_file_bytes(slot.file_in("box")))
    for mishap in mishaps { befall(mishap) }

    found = Slot.all.map(slot => read_file_bytes(slot.file_in("box")))
    unpacked = run_command("unpack box out")
    expect unpacked.exit_code == Int(found != packed)
    for i, slot in Slot.all {
      path = slot.file_in("box")
      dots = if found[i] == packed[i] { own.get(i).map(scan => scan.raw) } else { none }
      expect read_file("out/{slot.scan}") == dots
      expect unpacked.stderr.contains("{path}: ") == (found[i] != packed[i])
      extracted = run_command("extract box/library {path}")
      expect extracted.exit_code == Int(dots is none) and extracted.stdout == (dots else "")

      write_file("mailed", found[i] else continue)
      mailed = run_command("extract box/library mailed")
      if packed.find(found[i]) is some(number) {
        expect mailed == CommandResult { stdout: own[number].raw }
        home = "{Slot.all[number].scan}.page"
        if number != i {
          expect extracted == refusal("{path}: it holds another page, which was packed as {home}")
          expect unpacked.stderr.contains(extracted.stderr)
        }
      } else {
        expect mailed.exit_code == 1 and mailed.stdout.is_empty()
      }
    }
  })
}
