// The first version of the file that all of an archive's pages share. Inside its envelope, it has:
//
//   varint          how many pages were coded with it
//   varint          how many shapes it has
//   varint, bytes   the priors, coded from even odds
//   the rest        each shape's size and dots, coded from the priors
import cursor
import leb128
import sha256
import /src/bitmap { Bitmap }
import ./coder { Decoder, Encoder, Model, Sink }
import ./contexts { Field }
import /src/damage { Damage }
import ./dots
import /src/envelope
import /src/marks { max_mark_side }
import ./numbers
import ./priors { Priors }

// Only `decode` makes one, so pages are coded with just what a later reader will find in the file.
pub type Library {
  pub readonly page_count: Size,
  pub readonly shapes: List<Bitmap>,
  pub readonly model: Model,
  pub readonly fingerprint: u64,  // the start of the file's SHA-256, which each page repeats
}

pub fn encode(page_count: Size, shapes: [Bitmap], start: Priors) -> List<u8> {
  var prior_encoder = Encoder(coder.even_model()), shape_encoder = Encoder(start.model())
  priors.put(edit prior_encoder, start)
  for shape in shapes { put_shape(edit shape_encoder, shape) }

  var contents = List<u8>()
  leb128.put(edit contents, u64(page_count))
  leb128.put(edit contents, u64(shapes.size))
  cursor.put_length_prefixed(edit contents, prior_encoder.finish())
  contents.append(shape_encoder.finish())
  envelope.seal(:library, :first, contents)
}

pub fn decode(file: [u8]) -> Library {
  claim if succeeds { envelope.is_intact(file) }

  var header = cursor.new(envelope.open(:library, file).contents)
  page_count = header.varint_size() catch _ { fail Damage.corrupt }
  shape_count = header.varint_size() catch _ { fail Damage.corrupt }
  coded_priors = header.length_prefixed() catch _ { fail Damage.corrupt }

  var prior_decoder = Decoder(coder.even_model(), coded_priors)
  model = priors.get(edit prior_decoder).model()
  prior_decoder.finish()

  var shape_decoder = Decoder(model, header.rest), shapes = List<Bitmap>()
  for _ in 0..shape_count { shapes.push(get_shape(edit shape_decoder)) }
  shape_decoder.finish()
  Library { page_count, shapes, model, fingerprint: sha256.sha256(file).load_le64(0) }
}

// Codes a shape, or a mark that has none.
pub fn put_shape<S: Sink>(edit sink: S, shape: Bitmap) {
  require shape.width <= max_mark_side, shape.height <= max_mark_side

  numbers.put(edit sink, :width, shape.width - 1)
  numbers.put(edit sink, :height, shape.height - 1)
  dots.put_lone(edit sink, shape)
}

pub fn get_shape(edit decoder: Decoder) -> Bitmap {
  width = get_side(edit decoder, :width)
  height = get_side(edit decoder, :height)
  var shape = Bitmap.blank(width, height)
  dots.get_lone(edit decoder, edit shape)
  shape
}

fn get_side(edit decoder: Decoder, field: Field) -> bitmap.Side {
  side = numbers.get(edit decoder, field) + 1
  if side > max_mark_side { fail Damage.corrupt }
  side
}
