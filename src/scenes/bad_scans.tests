// Which scans are bad, and that `pack` writes nothing if it finds one.
import server/scenarios {
  CommandResult, main_host, read_file_bytes, remove_file, run_command, write_file,
}
import ../main { with_files }
import ../tiff/samples
import ../tiff/scanner { Method, Sheet, file_of, line_of }
import ./folders { first_scan, rings_summary }
import ./helpers { refusal }

test "nothing is written if a scan is bad, or there are none" with scenarios {
  with_files(folders.words, () => {
    write_file("scans/c.pbm", "P4 8 3 ab")
    expect run_command("pack scans box") == refusal("scans/c.pbm: it ends before its last dot")
    remove_file("other/c.pbm")
    expect run_command("pack other box") == refusal("other: it has no .pbm, .tif or .tiff files")
    expect read_file_bytes("box/library") is none
  })
}

test "a raw scan is refused if it has white space both at the start of its dots and after them"
    with scenarios {
  with_files(folders.words, () => {
    write_file("scans/c.pbm", each("P4\n8 2\n\nA ", "P4 8 2  A "))
    expect run_command("pack scans box")
      == refusal("scans/c.pbm: it goes on after its last dot, and a file may hold only one page")
    expect read_file_bytes("box/library") is none
  })
}

test "nothing is written if a TIFF is bad, and the message says where and why" with scenarios {
  (file, reason) = each(
    (samples.gray, "page 1: it's gray, and not black and white"),
    (samples.short, "page 2: it has too few coded rows"),
    (copy samples.book[..samples.book.size - 1], "page 3: the file is cut short"),
    (file_of([line_of("A"), line_of("B")], last_link: 9), "its pages link in a loop"),
    (samples.ring, "its pages link in a loop"),
    (copy first_scan.bytes, "it isn't a TIFF 6.0 file"),
  )

  with_files(folders.tiffs, () => {
    write_file("scans/bad.tif", file)
    expect run_command("pack scans box") == refusal("scans/bad.tif: {reason}")
    expect read_file_bytes("box/library") is none and read_file_bytes("box/old.pbm.page") is none
  })
}

// Checks that both kinds of pack treat a scan as bad, for this reason.
fn expect_bad_scan(name: Str, file: [u8], reason: Str) {
  with_files(folders.rings, () => {
    write_file("scans/{name}", file)
    expect run_command("pack scans box") == refusal("scans/{name}: {reason}")
    expect not main_host().edit_disk((edit disk) => disk.is_folder("box"))
    expect run_command("pack --skip-bad scans box") == CommandResult {
      exit_code: 1,
      stdout: rings_summary,
      stderr: "glyphs: scans/{name}: {reason}\nglyphs: left out 1 bad scan\n",
    }
  })
}

// An uncompressed page in one strip.
fn plain_page(strip: Str, width: Int, height: Int) -> Sheet {
  line_of(strip).having(:image_width, :long, [width]).having(:image_length, :long, [height])
}

// Its strip has three rows in Group 4.
fn fax_page(height: Int) -> Sheet {
  plain_page("d]\u{7}-\u{5}@\u{0}\u{4}", 8, height)
    .having(:compression, :short, [Method.fax.compression])
    .having(:fill_order, :short, [2])
}

test "a page whose height or width has shrunk is a bad scan" with scenarios {
  file = file_of([each(fax_page(2), plain_page("ppPPpp<f", 8, 4))])
  expect_bad_scan("b.tif", file, "page 1: it has a strip that goes on past its stated rows")
}

test "two TIFF files that were joined end to end are a bad scan" with scenarios {
  second = file_of([plain_page("pP".repeat(300), 16, 300)])
  reason = "it goes on for over 512 bytes after its pages, as if another file were joined to it"
  expect_bad_scan("b.tif", samples.good + second, reason)
}

test "a TIFF with a page under the SubIFDs tag is a bad scan" with scenarios {
  file = file_of([plain_page("ppPPpp", 16, 3).having(:sub_ifds, :long, [258])])
  expect_bad_scan("b.tif", file, "page 1: it has a SubIFDs tag, whose pages wouldn't be kept")
}

test "scans at each of TIFF's limits are sorted into good and bad" with scenarios {
  page = plain_page("ppPPpp", 16, 3)
  filled = plain_page("ppPPpp<fxxxx", 16, 4)
    .having(:strip_offsets, :long, [0, 6])
    .having(:rows_per_strip, :long, [3])
    .having(:strip_byte_counts, :long, [6, 6])
  scans = [
    ("described", true, file_of([page.having(:description, :ascii, List.filled(600, 120))])),
    ("filled", true, file_of([filled])),
    ("narrow", false, file_of([plain_page("ppPPpp<f", 8, 4)])),
    ("spare-3", true, file_of([plain_page("ppPPppxyz", 16, 3)])),
    ("spare-4", false, file_of([plain_page("ppPPpp" + "\u{0}".repeat(4), 16, 3)])),
    ("sub", false, file_of([page.having(:sub_ifds, :long, [258])])),
    ("tail-512", true, file_of([page]) + List.filled(512, u8(120))),
    ("tail-513", false, file_of([page]) + List.filled(513, u8(120))),
    ("tail-zero", true, file_of([page]) + List.filled(600, u8(0))),
    ("whole", true, file_of([fax_page(3)])),
  ]

  with_files([], () => {
    for (name, _, file) in scans { write_file("scans/{name}.tif", file) }
    packed = run_command("pack --skip-bad scans box")
    expect packed.exit_code == 1
    expect packed.stdout
      == "pages: 6, in 339 bytes\nshapes: 1, in a library of 287 bytes\n"
        + "marks: 13, with 4 coded on their own\n"
    for (name, is_good, _) in scans {
      expect packed.stderr.contains("scans/{name}.tif: ") != is_good
    }

    expect run_command("extract box/library box/filled.tif.page")
      == CommandResult { stdout: "P4\n16 4\nppPPpp<f" }
  })
}

const long_name_reason = "its name is too long, since a page's file name would be over 255 bytes"

test "a scan with a name of 251 bytes is bad" with scenarios {
  expect_bad_scan("x".repeat(247) + ".pbm", "P1 1 1 1", long_name_reason)
}
