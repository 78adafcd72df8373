import ./bitmap { Bitmap }
import ./drawing { Speckle, bitmap_by }
import ./picture { Picture }
import /test/typist { Typewriter }

// Reads some dots of a row as a number. Those outside the strip that starts at `left` are white.
fn dots_at(dots: Bitmap, left: Int, x: Int, y: Int, count: Int) -> Int {
  var number = 0
  for at in x..x + count {
    number = 2 * number + Int(left <= at < left + 4096 and dots.is_black(at, y))
  }

  number
}

fn plain_context(page: Bitmap, guide: Bitmap, left: Int, x: Int, y: Int) -> Int {
  (above, under) = (dots_at(page, left, x - 1, y - 1, 6), dots_at(guide, left, x, y + 1, 4))
  if dots_at(guide, left, x - 1, y, 6) + under > 0 {
    shape = dots_at(guide, left, x, y, 4)
    4096 * shape + 256 * under + 128 + 2 * above + dots_at(guide, left, x + 4, y, 1)
  } else if above > 0 {
    256 * dots_at(page, left, x - 2, y - 1, 8) + 2 * dots_at(page, left, x - 1, y - 2, 6)
  } else {
    0
  }
}

// The plain version looks up each neighbor by itself. A round trip would still pass if the encoder
// and the decoder both used the wrong neighbors.
fn plain_list(page: Bitmap, guide: Bitmap) -> Nibbles {
  var contexts = List<u16>(), outcomes = List<Outcome>(), surprise_gaps = List<Int>(), gap = 0
  for left in 0..page.width by 4096 {
    width = min(page.width.round_up(8) - left, 4096)
    for y in 0..page.height {
      var busy = List<(Int, Int, Int)>()
      for span in left..left + width.round_up(256) by 64 {
        xs = List.filled_by(16, i => span + 4 * i)
        is_surprise = xs.any(x => {
          plain_context(page, guide, left, x, y) == 0 and dots_at(page, left, x, y, 4) > 0
        })

        if is_surprise {
          surprise_gaps.push(gap)
          gap = 0
        } else if span < left + width {
          gap += 1
        }

        for x in xs {
          (context, nibble) = (plain_context(page, guide, left, x, y), dots_at(page, left, x, y, 4))
          above_left = dots_at(page, left, x - 1, y - 1, 1)
          if context > 0 or is_surprise { busy.push((context, nibble, above_left)) }
        }
      }

      busy.grow_to(busy.size.round_up(4), (1, 0, 0))
      for i in 0..busy.size / 4 {
        for at in i..busy.size by busy.size / 4 {
          (context, nibble, above_left) = busy[at]
          last = if i == 0 { above_left } else { busy[at - 1].1 % 2 }
          contexts.push(u16(context))
          outcomes.push(u8(16 * last + nibble))
        }
      }
    }
  }

  Nibbles { contexts, outcomes, surprise_gaps }
}

fn expect_plain_answer(page: Bitmap, over: Bitmap) {
  guide = bitmap_by(page.width, page.height, (x, y) => over.is_black(x, y))
  (dots, shapes) = (Picture.of(page), Picture.of(guide))
  expect list(dots.area(), dots.rows(), shapes.rows()) == plain_list(page, guide)
}

test "each nibble's context is the neighbors in the diagram" (page: Speckle, guide: Speckle) {
  expect_plain_answer(page.bitmap(), guide.bitmap())
}

test "a nibble's context is its neighbors at the ends of blocks and strips" {
  width = each(255, 256, 257, 4096, 4097, 4400)
  page = bitmap_by(width, 5, (x, y) => (x * x + 3 * y) % 7 < 2 or (x + y) % 256 < 2)
  expect_plain_answer(page, bitmap_by(width, 5, (x, y) => (x + y) % 23 == 4))
}

test "a nibble's context is its neighbors on a typed page" {
  expect_plain_answer(Typewriter(1).page(400, 200, 1), Typewriter(1).page(400, 200, 2))
}
