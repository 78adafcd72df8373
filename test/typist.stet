// Makes up scans of typewritten pages at 300 dots to the inch, for tests and measurements. No two
// strikes are alike: each has its own pressure, a position between the dots, and ragged edges.
import random { Rng }
import /src/bitmap { Bitmap, Side }

// Each letter is some strokes, and each stroke is a series of points, with one digit for x and one
// for y. The baseline is at y = 7.
const font: List<(u8, Text)> = [
  ('a', "0312324347 44140506173746"),
  ('b', "0007 0312324346371706"),
  ('c', "4332120306173746"),
  ('d', "4047 4332120306173746"),
  ('e', "04444332120306173746"),
  ('f', "41302011170737 0232"),
  ('g', "4248391908 4332120305163645"),
  ('h', "0007 0312324347"),
  ('i', "122227 0747 2020"),
  ('j', "1232382909 3030"),
  ('k', "0007 4205 2447"),
  ('l', "102027 0747"),
  ('m', "0207 03122327 23324347"),
  ('n', "0207 0312324347"),
  ('o', "120306173746433212"),
  ('p', "0209 0312324346371706"),
  ('q', "4249 4332120306173746"),
  ('r', "021217 0737 14324243"),
  ('s', "4332120314344546371706"),
  ('t', "1016273746 0232"),
  ('u', "0206173746 4247"),
  ('v', "022742"),
  ('w', "0217243742"),
  ('x', "0247 4207"),
  ('y', "0227 42271909"),
  ('z', "02420747"),
  ('0', "100106173746413010"),
  ('1', "012027 0747"),
  ('2', "01103041420747"),
  ('3', "01103041423323 334446371706"),
  ('4', "37300545"),
  ('5', "400003334446371706"),
  ('6', "30100106173746443303"),
  ('7', "004017"),
  ('8', "13020110304142331304061737464433"),
  ('9', "17374641301001031444"),
  ('.', "2727"),
  (',', "2719"),
]

const words = """
  this is to certify that the birth marriage of was duly entered in register for district, volume page
  by me according law. father mother witness occupation, weaver joiner clerk parish given under my hand
  quarter june july hazel street
  """

const pitch = 30
const line_spacing = 50
const cell_width = 34
const cell_height = 52
const fineness = 4  // Letters are drawn on a grid that's this many times finer than the dots.

// For each letter, how far each point of the fine grid is from a stroke, in dots.
pub type Typewriter { distances: Map<u8, List<F64>>, pen_radius: F64 }

// Each seed gives a machine with type of its own size and weight.
pub fn Typewriter.new(seed: Int) -> Typewriter {
  var rng = random.new(seed), distances = Map<u8, List<F64>>()
  (across, down) = (4.4 + rng.float(), 3.9 + 0.6 * rng.float())
  for (letter, strokes) in font {
    var field = List.filled(cell_width * cell_height * fineness * fineness, 9.0)
    for stroke in strokes.words() {
      points = stroke.bytes.chunks(2).map(pair => {
        (6.0 + across * F64(pair[0] - '0'), 6.0 + down * F64(pair[1] - '0'))
      })

      for i in 1..points.size { draw_line(edit field, points[i - 1], points[i]) }
    }

    distances[letter] = field
  }

  Typewriter { distances, pen_radius: 1.6 + 0.5 * rng.float() }
}

fn draw_line(edit field: [F64], from: (F64, F64), to: (F64, F64)) {
  (run, rise) = (to.0 - from.0, to.1 - from.1)
  for i, edit distance in field {
    x = F64(i % (cell_width * fineness)) / F64(fineness) - from.0
    y = F64(i / (cell_width * fineness)) / F64(fineness) - from.1
    along = ((x * run + y * rise) / (run * run + rise * rise + 1e-9)).clamp(0.0, 1.0)
    (off_x, off_y) = (x - along * run, y - along * rise)
    distance = min(distance, (off_x * off_x + off_y * off_y).sqrt())
  }
}

// Types a page full of words and numbers, and scans it a little crookedly, with a frame and some
// dust.
pub fn Typewriter.page(self, width: Side, height: Side, seed: Int) -> Bitmap {
  require width >= 300, height >= 200

  var rng = random.new(seed), page = Bitmap.blank(width, height)
  slope = (rng.float() - 0.5) / 100.0
  margin = 20 + width / 16
  for top in margin..height - margin - cell_height by line_spacing {
    for column, letter in made_up_line(edit rng, (width - 2 * margin) / pitch).bytes {
      x = F64(margin + column * pitch) + rng.float()
      @strike(edit page, edit rng, letter, x, F64(top) + slope * x + rng.float())
    }
  }

  draw_frame(edit page, edit rng, margin / 2)
  add_dust(edit page, edit rng)
  page
}

// Types an A4 certificate with 1,500 to 3,500 marks. A form has a frame, a seal, and a rule under
// most lines, which much of the typing touches.
pub fn Typewriter.certificate(self, is_form: Bool, seed: Int) -> Bitmap {
  var rng = random.new(seed), page = Bitmap.blank(2480, 3508)
  (slope, margin) = ((rng.float() - 0.5) / 100.0, 175)
  line_count = rng.between(30, 62)
  for line in 0..line_count {
    top = F64(margin + line * 3100 / line_count)
    for column, letter in made_up_line(edit rng, (page.width - 2 * margin) / pitch).bytes {
      x = F64(margin + column * pitch) + rng.float()
      @strike(edit page, edit rng, letter, x, top + slope * x + rng.float())
    }

    if is_form and line % 4 != 3 {
      draw_rule(edit page, edit rng, margin, top + 37.0 + 3.0 * rng.float(), slope)
    }
  }

  if is_form {
    draw_frame(edit page, edit rng, margin / 2)
    draw_seal(edit page, edit rng, 1900, 3000)
  }

  add_dust(edit page, edit rng)
  page
}

fn add_dust(edit page: Bitmap, edit rng: Rng) {
  for _ in 0..page.width * page.height / 100_000 {
    x = rng.below(page.width - 3)
    page.paint_run(x, x + 1 + rng.below(3), rng.below(page.height))
  }
}

fn draw_rule(edit page: Bitmap, edit rng: Rng, margin: Int, y: F64, slope: F64) {
  for x in margin..page.width - margin {
    edge = y + slope * F64(x)
    top = (edge + 0.4 * rng.float()).to_int() else panic("it's on the page")
    bottom = (edge + 3.0 + 0.4 * rng.float()).to_int() else panic("it's on the page")
    for row in top..bottom { page.paint_run(x, x + 1, row) }
  }
}

// Two rings with spokes between them.
fn draw_seal(edit page: Bitmap, edit rng: Rng, center_x: Int, center_y: Int) {
  for down in -210..=210 {
    for across in -210..=210 {
      radius = F64(across * across + down * down).sqrt() + 0.8 * rng.float()
      is_spoke = 150.0 < radius < 200.0 and (40.0 * F64(down).atan2(F64(across))).sin() > 0.7
      if is_spoke or (radius - 200.0).abs() < 4.0 or (radius - 150.0).abs() < 2.0 {
        page.paint_run(center_x + across, center_x + across + 1, center_y + down)
      }
    }
  }
}

fn made_up_line(edit rng: Rng, columns: Int) -> Text {
  choices = words.words().list()
  var line = ""
  while line.size < columns {
    if rng.chance(0.15) {
      line.add("{rng.below(10_000)} ")
    } else {
      line.add("{choices[rng.below(choices.size)]} ")
    }
  }

  line.first_bytes(if rng.chance(0.3) { rng.below(columns) } else { columns })
}

fn Typewriter.strike(self, edit page: Bitmap, edit rng: Rng, letter: u8, x: F64, y: F64) {
  field = @distances.get(letter) else return
  left = (x * F64(fineness)).to_int() else panic("it's on the page")
  top = (y * F64(fineness)).to_int() else panic("it's on the page")
  (pressure, tilt) = (@pen_radius + 0.15 * rng.normal(), 0.008 * rng.normal())
  for row in 1..cell_height {
    radius = pressure + tilt * F64(row - cell_height / 2)
    start = (row * fineness - top % fineness) * cell_width * fineness - left % fineness
    var dots = u64(0)
    for column in 1..cell_width {
      gap = field[start + column * fineness] - radius
      if gap < -0.6 or (gap < 0.6 and gap < 0.6 * (rng.float() - rng.float())) {
        dots |= u64(1) << (63 - column)
      }
    }

    page.paint(left / fineness, top / fineness + row, dots)
  }
}

fn draw_frame(edit page: Bitmap, edit rng: Rng, inset: Int) {
  (right, bottom) = (page.width - inset, page.height - inset)
  for y in inset..bottom {
    if y < inset + 3 or y >= bottom - 3 { page.paint_run(inset, right, y) }
    for x in [inset, right - 3] {
      page.paint_run(x - Int(rng.chance(0.1)), x + 3 + Int(rng.chance(0.1)), y)
    }
  }
}
