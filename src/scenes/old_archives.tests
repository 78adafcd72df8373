// Archives in each version of the format still open. If one of these tests fails, the format has
// changed, and archives that people already have can't be read.
import server/scenarios { CommandResult, read_file, remove_file, run_command, write_file }
import ../bitmap { Bitmap }
import ../drawing { bitmap_by, drawn }
import ../hex { from_hex }
import ../library
import ../main { with_files }
import ../page
import ../picture { Picture }
import ../tiff/output
import ./folders { tiff_pages }
import ./helpers { bytes_of, copy_file, expect_tiff_pages, printed_tiff, refusal, unpack_refusal }

// The library and the two pages that each version of the program made of `folders.letters`.
const letter_archives: List<List<Text>> = [
  [
    "474c594c010201070001def5ca13b8c0000000000000620841e9",
    "474c595001d6fccc0b04e9e0f9080136d2f31ac2f6e42b400000d70dfd5a",
    "474c595001d6fccc0b04e9e0f9080136d2f31ef387a72f40000061c6ec80",
  ],
  [
    "474c594c02021f8201deff6ff8ffe7ffffffefffffffffffff7fab7d0008000cb9b8593060001000a005d50eed72",
    "474c59500274b030e178fa204f0801160a060c804442c3181ab2108cffc31804030640306000805348363600"
      + "772bc0fd",
    "474c59500274b030e178fa204f0801162818300012090d6368c84230fec3180403064030600080534c363600"
      + "33b6c61b",
  ],
  [
    "474c594c030205612e70626d5f808388e4a1886f05622e70626d1ae32c265e85b6db1f8201deff6ff8ffe7ff"
      + "ffffefffffffffffff7fab7d0008000cb9b8593060001000a0053b061c08",
    "474c5950033a6622a7fdff4ab300000000000000000801160a060c804442c3181ab2108cffc3180403064030"
      + "6000805348363600342a03ed",
    "474c5950033a6622a7fdff4ab301000000000000000801162818300012090d6368c84230fec3180403064030"
      + "600080534c363600d9bc8c45",
  ],
]

fn write_letter_archive(version: Int, folder: Str) {
  for i, name in ["library", "a.pbm.page", "b.pbm.page"] {
    bytes = from_hex(letter_archives[version - 1][i])
    write_file("{folder}/{name}", bytes)
  }
}

test "each version's archive opens, and takes no other version's pages" with scenarios {
  (version, other) = (each(1..=3), each(1..=3))
  with_files([], () => {
    write_letter_archive(version, "box")
    write_letter_archive(other, "crate")
    expect run_command("unpack box out") == CommandResult {}
    expect read_file("out/a.pbm") == "P4\n8 1\nA" and read_file("out/b.pbm") == "P4\n8 1\nB"
    expect run_command("extract box/library crate/b.pbm.page")
      == if other == version {
        CommandResult { stdout: "P4\n8 1\nB" }
      } else {
        refusal("crate/b.pbm.page: it was coded with a different library")
      }
  })
}

test "the first two versions take a page under any name, and only count them" with scenarios {
  with_files([], () => {
    write_letter_archive(each(1, 2), "box")
    remove_file("box/b.pbm.page")
    expect run_command("unpack box out") == unpack_refusal(["box: it has only 1 of its 2 pages"])
    copy_file("box/a.pbm.page", "box/c.pbm.page")
    expect run_command("unpack box out") == CommandResult {}
    expect read_file("out/c.pbm") == "P4\n8 1\nA"
    expect run_command("extract box/library box/c.pbm.page")
      == CommandResult { stdout: "P4\n8 1\nA" }
  })
}

test "extract gives a page from PBM as a TIFF that states nothing, in each version" with scenarios {
  with_files([], () => {
    write_letter_archive(each(1..=3), "box")
    remove_file("box/a.pbm.page")
    expect run_command("extract --tiff box/library box/b.pbm.page") == printed_tiff("P4 8 1 B")
  })
}

// The library that the fourth version made of `folders.tiffs`, and then each of `tiff_pages`.
const tiff_archive: List<Text> = [
  "474c594c04050b626f6f6b2e544946462e311ad1f991c214aa700109626f6f6b2e54494646012c0100000100"
    + "0000012c0100000100000002000b626f6f6b2e544946462e322c6484a781267e7f0109626f6f6b2e54494646"
    + "012c0100000100000001580200000100000002030b626f6f6b2e544946462e333f6d6cd454b471500109626f"
    + "6f6b2e5449464600000000076f6c642e70626d5f808388e4a1886f00076f6e652e74696675a131ee71b4da3d"
    + "01076f6e652e746966017600000001000000017600000001000000030029100c60ba67f7effffcffffffd9ff"
    + "fffffdffffffffffffffffffffff5bcdc8a12a2c798c43583060002040009d03545195e3",
  "474c59500312165effba287ad20000000000000000080405c04f3060008082010390984743c311b900d029f1" + "22",
  "474c59500312165effba287ad20100000000000000080305c04f306000140c1840d006008021290185c68bd0",
  "474c59500312165effba287ad20200000000000000100218140c1800198744d6617079411ef7919136084c4c"
    + "493060008041dd28f47fc10300806ab209",
  "474c59500312165effba287ad203000000000000000801160a060c804442c3181ab2108cffc3180403064030"
    + "6000c0cf3f686800c6796538",
  "474c59500312165effba287ad20400000000000000100119a060c000481cf2ff3f1283a1210bc1f8c3180403"
    + "0640306000050306d009000000a400ad7ba830",
]

test "an archive from the fourth version opens" with scenarios {
  with_files([], () => {
    for i, name in ["library"] + tiff_pages.map(((page, _, _)) => "{page}.page") {
      write_file("box/{name}", from_hex(tiff_archive[i]))
    }

    expect_tiff_pages("box")
    expect run_command("unpack box out") == CommandResult {}
    expect output.pages_in(bytes_of("out/book.TIFF")).map(pages => pages.size) == 3
  })
}

// This has a backdrop, two lines, marks with and without a shape, and a mark of two strips.
fn sample_page() -> Bitmap {
  var dots = Bitmap.blank(260, 24)
  dots.paint_run(1, 259, 0)
  dots.paint_run(100, 170, 22)
  for i in 0..12 {
    letter = ["#### ...# .### ...# ####", "#### #..# #### #..# ####", ".#. ##. .#. .#. ###"][i % 3]
    dots.stamp(drawn(letter), 3 + i % 6 * 8, 3 + i / 6 * 9 + i % 2)
  }

  dots
}

test "every kind of mark in the first version still decodes" {
  library_file = from_hex(
    "474c594c0101021b005fc080001b274f215fe34f1cae21b781675ccdf833e92edf0faa398741615a8bad07f7"
      + "0afcd5e2bad3"
  )

  page_file = from_hex(
    "474c595001e0ce90dedc77f79f840218fb3105b489f40b5bf2bb12069ebc5ff550d1afd0e87231e5037ad71a"
      + "f77e60bc61db76d7a217dd3a591e7274909cef5cc8490223eadcf2ff12016aedd7d1b733716e82e358802b"
  )

  expect page.decode(library.decode(library_file), page_file).bitmap() == sample_page()
}

// This has two bands and two strips, with a shape across both of their borders.
fn large_sample_page() -> Bitmap {
  var dots = Bitmap.blank(4400, 500)
  dots.stamp(sample_page(), 4090, 244)
  dots
}

// This isn't in the sample, and is so unlike it that it brings its own model.
fn odd_sample_page() -> Bitmap { bitmap_by(300, 60, (x, y) => y == 0 or (x + y) % 3 == 0) }

test "bands, strips and a page's own model in the second version still decode" {
  library_file = from_hex(
    "474c594c0202794060006c70dc6cfb67dbbfdbfffffff7fff7f7ffffffffffffffbfffffffffffffb37082b7"
      + "cf24d41704371962b165d348bbbbcd05c68e037968f4fdffffffffffffffffffffffffffffdfffffffffffff"
      + "ffffbcb94d5c9e7ef8f3f9fd87bfffe50f87cc04d720f9fcf0a7ffb70f0060004d205808ee91482e07082c80"
      + "4d0005081445df800358047051011266a4ce"
  )

  small_file = from_hex(
    "474c5950024c79c7014c05568d8402183c2081892951fcf9b3ec2cfbffffffffffffffffffffffffffffffff"
      + "ffffffffff199ec2e30440c3c2d9b515e0fe7f74748e480138ce614559493060009042a6664bae45f4842881"
      + "d8cd6d6dd85aa0624a8cc9d9e054ff250f52f2ccd6d364305fafcafd6a6ad4f1c9f854e692779a52ccd6cba7"
      + "34e713dcb9f3abf2301d10e5816489"
  )

  large_file = from_hex(
    "474c5950024c79c7014c05568db022f4034690c0c49428fe889f7df6ffffffffffffffffffffffffffffffff"
      + "ffffffffff23ce5ef57ff1e99100685838bbb602dcff8f8ece112900c739ac282b19c6ffffffffffffff3042"
      + "8014d6ffffffffffffffffffffffffffffffffffffffffffffffff7cbef9e91108194fd5c64a25d19934547e"
      + "bbf1db09c22bc061b1ed186cff470000c0f239a0048d04a311529993394bccdec1507580b4a916ce70146183"
      + "61218b796464d3d87e9f718f573d282a0057aace32"
  )

  odd_file = from_hex(
    "474c5950024c79c7014c05568dac023c7bf80386009527e4bf61feff7fffffffffefffdffdffbffffffff7ff"
      + "ffffffffff1f496440c2ff8009bf59cbfe61fdd7fc87f2fcb0f8fcb058e76fd87f5676ed1f057bb4fdffffff"
      + "ffff7fffffffffdffffffdfffffffffffffffffffff648dae01a8971f840d012b846a07fa16463fe011d8743"
      + "d0742c7147306000400a999a17a12c160b7ecf217cb951b951b951b95521a5efc761980d36c36cc01d1f01e4"
      + "89ed7c3e"
  )

  library = library.decode(library_file)
  expect page.decode(library, small_file) == Picture.of(sample_page())
  expect page.decode(library, large_file) == Picture.of(large_sample_page())
  expect page.decode(library, odd_file) == Picture.of(odd_sample_page())
}
