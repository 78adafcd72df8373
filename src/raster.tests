import ./bitmap { Bitmap }
import ./drawing { Speckle, bitmap_by }
import ./model { Tally }
import ./picture { Picture }
import /test/typist { Typewriter }
import ./tallying

fn guide_for(page: Picture, shape: Bitmap) -> Picture {
  var guide = Picture.blank(page.width, page.height)
  guide.stamp(shape, 0, 0)
  guide
}

fn listed(page: Picture, guide: Picture) -> Nibbles {
  nibbles.list(page.area(), page.rows(), guide.rows())
}

fn learned(page: Picture, guide: Picture) -> Model {
  tallying.tally_of(listed(page, guide)).model()
}

fn encoded(odds: Model, dots: Nibbles) -> List<u8> {
  var writer = Writer()
  Encoder(odds).put(edit writer, dots)
  writer.finish()
}

fn decoded(odds: Model, bytes: [u8], take guide: Picture) -> Picture {
  var reader = Reader(bytes)
  area = guide.area()
  Decoder(odds).get(edit reader, area, edit guide.rows())
  reader.finish()
  guide
}

test "dots come back, whatever their guide and their odds" (
  dots: Speckle,
  shape: Speckle,
  sample: Speckle,
) {
  (page, other) = (Picture.of(dots.bitmap()), Picture.of(sample.bitmap()))
  guide = guide_for(page, shape.bitmap())
  for odds in [learned(page, guide), learned(other, guide_for(other, shape.bitmap()))] {
    expect decoded(odds, encoded(odds, listed(page, guide)), guide) == page
  }
}

test "dots come back from the ends of blocks and strips" {
  width = each(255, 256, 257, 4096, 4097, 8500)
  page = Picture.of(bitmap_by(width, 5, (x, y) => (x * x + 3 * y) % 7 < 2 or (x + y) % 256 < 2))
  guide = Picture.of(bitmap_by(width, 5, (x, y) => (x + y) % 23 == 4))
  odds = learned(page, guide)
  expect decoded(odds, encoded(odds, listed(page, guide)), guide) == page
}

// A page seldom reaches a rare nibble in every state, so this tries them all.
test "a decoder's step follows each undoing, for every class, outcome and state" (sample: Speckle) {
  page = Picture.of(sample.bitmap())
  odds = learned(page, Picture.blank(page.width, page.height))
  (encoder, decoder) = (Encoder(odds), Decoder(odds))
  for class in 0..odds.class_count() {
    context = u16(encoder.classes.find_where(other => other == class) else continue)
    for outcome in 0..outcome_count {
      for later in 0..state_count {
        var state = u8(later), piece = Piece {}
        encoder.undo(context, u8(outcome), edit state, edit piece)

        // The bits under the piece are all ones, and mustn't be taken.
        var lane = Lane { bits: u64(outcome / table_size * state_count + state) }
        count = decoder.step(edit lane, context, piece.bits | (u64.max_value() <<% piece.count))
        expect count == piece.count
        expect lane.bits % (1 << escape_bits) == outcome % table_size * state_count + later
      }
    }
  }
}

test "a good guide saves most of the room" {
  page = Picture.of(Typewriter(1).page(600, 300, 1))
  sizes = [Picture.blank(600, 300), page].map(guide => {
    encoded(learned(page, guide), listed(page, guide)).size
  })

  expect sizes[0] < 600 * 300 / 8 / 6 and sizes[1] < sizes[0] / 4
}

test "a surprise beyond the last row is refused" {
  odds = Tally().model()
  bytes = encoded(odds, Nibbles { contexts: [], outcomes: [], surprise_gaps: [6] })
  expect decoded(odds, bytes, Picture.blank(8, 3)) fails :corrupt
}
