import /src/drawing { Speckle, drawn }
import ./priors { Tally }

test "a library comes back" (speckles: List<Speckle>, page_count: Size) {
  shapes = speckles.first_items(4).map(speckle => speckle.bitmap())
  var tally = Tally()
  for shape in shapes { put_shape(edit tally, shape) }

  library = decode(encode(page_count, shapes, tally.priors()))
  expect library.shapes == shapes and library.page_count == page_count
  expect library.model == tally.priors().model()
}

test "libraries that differ by a dot have different fingerprints" {
  files = ["## #.", "## ##"].map(picture => encode(1, [drawn(picture)], Tally().priors()))
  expect decode(files[0]).fingerprint != decode(files[1]).fingerprint
}

// The checksum is made again, so the damage reaches the code behind it.
test "a forged library is read or refused" (position: u16, byte: u8) {
  file = encode(3, [drawn("###. #..# ###."), drawn("#")], Tally().priors())
  var contents = copy envelope.open(:library, file).contents
  contents[Int(position) % contents.size] = byte
  _ = decode(envelope.seal(:library, :first, contents)) catch e { expect e == :corrupt }
}
