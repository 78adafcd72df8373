import ./drawing { Speckle, drawn }
import ./model { Tally }
import ./roster { TiffPart }

test "a library comes back" (speckles: List<Speckle>, pages: List<Entry>, is_whole: Bool) {
  shapes = speckles.first_items(4).map(speckle => speckle.bitmap())
  file = encode(pages, shapes, Tally().model())
  library = if is_whole { decode_whole(file) } else { decode(file) }
  :stock(stock) = library.contents else panic("it's new")
  expect library.page_count == pages.size and library.roster == pages
  expect stock.shapes(List.filled_by(stock.shape_count(), number => number)) == shapes
}

test "only a library with a page from TIFF is in the fourth version" (pages: List<Entry>) {
  expect encode(pages, [], Tally().model())[4]
    == if pages.all(page => page.tiff is none) { 3 } else { 4 }
}

test "libraries that differ by a dot have different fingerprints" {
  files = ["## #.", "## ##"].map(picture => encode([], [drawn(picture)], Tally().model()))
  expect decode(files[0]).fingerprint != decode(files[1]).fingerprint
}

// The checksum is made again, so the damage reaches the code behind it.
test "a forged library is read or refused" (position: u16, byte: u8, tiff: TiffPart?) {
  pages = [Entry { name: "a.pbm", digest: 1 }, Entry { name: "é.pbm", digest: 2, tiff }]
  file = encode(pages, [drawn("###. #..# ###."), drawn("#")], Tally().model())
  var contents = copy envelope.open(:library, file).contents
  contents[Int(position) % contents.size] = byte
  _ = all_shapes(envelope.seal(:library, roster.version_for(pages), contents)) catch e {
    expect e == :corrupt
  }
}

test "a shape that's damaged is refused, whether it's loaded early or late" {
  file = encode([], [drawn("###. #..# ###."), drawn("##")], Tally().model())
  contents = envelope.open(:library, file).contents
  cut = envelope.seal(:library, :third, contents[..contents.size - 1])
  expect decode(cut) succeeds
  expect all_shapes(cut) fails :corrupt
  expect decode_whole(cut) fails :corrupt
}

fn all_shapes(file: [u8]) -> List<Bitmap> {
  :stock(stock) = decode(file).contents else panic("it's new")
  stock.shapes(List.filled_by(stock.shape_count(), number => number))
}
