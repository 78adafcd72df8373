// What's packed comes back, by `unpack` or a page at a time.
import cursor { ByteOrder }
import server/scenarios {
  CommandResult, read_file, read_file_bytes, remove_file, run_command, write_file,
}
import ../drawing { Speckle }
import ../hex { from_hex }
import ../main { with_archive, with_files }
import ../pbm
import ../picture { Picture }
import ../roster
import ../tiff/output { Essence }
import ../tiff/scanner { Style, file_of, line_of, sheet_of }
import ../tiff/tags { Geometry }
import ./folders { first_raw, second_raw, tiff_pages }
import ./helpers { bytes_of, expect_tiff_pages, flip_a_bit, unpack_refusal }

test "unpack restores each scan under its own name, and can be run again" with scenarios {
  with_archive(folders.words, () => {
    for _ in 0..2 { expect run_command("unpack box out") == CommandResult {} }
    expect read_file("out/a.pbm") == first_raw and read_file("out/b.PBM") == second_raw
  })
}

test "a page needs only its own file and the library" with scenarios {
  with_archive(folders.words, () => {
    expect run_command("extract box/library box/a.pbm.page") == CommandResult { stdout: first_raw }
    for path in ["box/a.pbm.page", "scans/a.pbm", "scans/b.PBM"] { remove_file(path) }
    expect run_command("extract box/library box/b.PBM.page") == CommandResult { stdout: second_raw }
  })
}

test "a raw scan may have white space at the start of its dots, or after them" with scenarios {
  with_files(folders.words, () => {
    write_file("scans/exact.pbm", "P4\n8 2\n\nA")
    write_file("scans/newline.pbm", "P4\n8 1\nA\n")
    expect run_command("pack scans box").exit_code == 0
    expect run_command("extract box/library box/exact.pbm.page")
      == CommandResult { stdout: "P4\n8 2\n\nA" }
    expect run_command("extract box/library box/newline.pbm.page")
      == CommandResult { stdout: "P4\n8 1\nA" }
  })
}

const second_as_tiff: List<u8> = from_hex("""
  49492a000e0000002f6a0020020009000001040001000000080000000101040001000000020000000201030001000000
  010000000301030001000000040000000601030001000000000000001101040001000000080000001501030001000000
  0100000016010400010000000200000017010400010000000500000000000000
  """)

test "a PBM scan comes back with just its dots, as PBM or as TIFF" with scenarios {
  with_archive(folders.commented, () => {
    expect run_command("extract box/library box/a.PBM.page")
      == CommandResult { stdout: "P4\n4 2\n@`" }
    expect run_command("extract --tiff box/library box/b.pbm.page").stdout == second_as_tiff.utf8()
  })
}

test "each page of a TIFF is packed under its own name, beside PBM scans" with scenarios {
  with_files(folders.tiffs, () => {
    for _ in 0..2 {
      packed = run_command("pack scans box")
      expect packed.exit_code == 0 and packed.stdout.starts_with("pages: 5,")
      expect packed.stderr.is_empty()
    }

    expect_tiff_pages("box")
  })
}

fn essence(dots: Str, geometry: Geometry) -> Essence {
  Essence { digest: roster.digest_of(pbm.parse(copy dots.bytes)), geometry }
}

test "unpack gives each TIFF back as one file, which packs to the same pages" with scenarios {
  with_archive(folders.tiffs, () => {
    for _ in 0..2 {
      expect run_command("unpack box restored") == CommandResult {}
    }

    wanted = tiff_pages.map(((_, dots, geometry)) => essence(dots, geometry))
    expect output.pages_in(bytes_of("restored/book.TIFF")) == copy wanted[..3]
    expect output.pages_in(bytes_of("restored/one.tif")) == copy wanted[4..]
    expect read_file("restored/old.pbm") == "P4\n8 1\nA"

    packed = run_command("pack restored again")
    expect packed.exit_code == 0 and packed.stderr.is_empty()
    expect_tiff_pages("again")
  })
}

// Page 10's name sorts before page 2's, and the longest takes all of the cores.
test "a long TIFF's pages come back in order, or not at all" with scenarios {
  rows = List.filled_by(each(12, 32, 33), number => number.zero_pad(2))
  with_files(folders.words, () => {
    write_file("scans/long.tif", file_of(rows.map(row => line_of(row))))
    expect run_command("pack scans box").exit_code == 0
    expect run_command("unpack box whole") == CommandResult {}
    expect output.pages_in(bytes_of("whole/long.tif"))
      == rows.map(row => essence("P4 16 1 {row}", Geometry {}))

    flip_a_bit("box/long.tif.12.page")
    expect run_command("unpack box out") == unpack_refusal(["box/long.tif.12.page: it's damaged"])
    expect read_file_bytes("out/long.tif") is none and read_file("out/a.pbm") == first_raw
  })
}

data Leaf { speckle: Speckle, style: Style, geometry: Geometry }

type Leaves = List<Leaf> where 1 <= it.size <= 3

test "any TIFF comes back with the same dots and geometry" (leaves: Leaves, order: ByteOrder)
    with scenarios {
  stored = leaves.map(leaf => sheet_of(leaf.speckle.bitmap(), leaf.style).stating(leaf.geometry))
  with_files(folders.words, () => {
    write_file("scans/c.tiff", file_of(stored, order))
    expect run_command("pack scans box").stdout.starts_with("pages: {2 + leaves.size},")
    expect run_command("unpack box out") == CommandResult {}
    expect output.pages_in(bytes_of("out/c.tiff")) == leaves.map(leaf => {
      Essence {
        digest: roster.digest_of(Picture.of(leaf.speckle.bitmap())),
        geometry: leaf.geometry,
      }
    })
  })
}
