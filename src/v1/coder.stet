// An adaptive binary range coder. A bit that its context predicts well takes almost no room.
//
// The coder narrows an interval, which starts at `low` and has the size `range`. A one takes the
// lower part of it, in proportion to the context's odds. Whenever the range gets small, the
// interval's top four bytes are shifted out to the file.
import ./contexts { Bit, Context }
import /src/damage { Damage }

// The chance of a one, in 65,536ths. It's never certain, so either bit can always be coded.
pub type Odds = u16 where 63 <= it <= 65472

// The odds in every context.
pub type Model = Box<[Odds; contexts.count]>

pub const even_odds = 32768

// Even at the best odds, a bit takes more than 1/1,024 of a bit in the file.
pub const max_bits_per_byte = 8 * 1024

const interval_size = 7
const full_range = 1 << (8 * interval_size)
const min_range = full_range >> 32

type Range = Int where min_range <= it <= full_range

// Whatever takes bits with their contexts, either to code them or to count them.
pub trait Sink { put(edit self, context: Context, bit: Bit) }

pub fn even_model() -> Model { Box.of([Odds(even_odds); contexts.count]) }

// Moves the odds a 64th of the way toward the bit that was seen.
inline fn adapted(odds: Odds, bit: Bit) -> Odds {
  (raised, lowered) = (odds + ((65535 - odds) >> 6), odds - (odds >> 6))
  if bit == 1 { raised } else { lowered }
}

pub type Encoder { model: Model, low: Int = 0, range: Range = full_range, bytes: List<u8> = [] }

pub fn Encoder.new(take model: Model) -> Encoder { Encoder { model } }

pub Encoder is Sink {
  inline fn put(edit self, context: Context, bit: Bit) {
    odds = @model[context]
    @model[context] = adapted(odds, bit)
    split = (@range >> 16) * Int(odds)
    @low += split & (bit - 1)
    range = if bit == 1 { split } else { @range - split }
    if range >= min_range {
      @range = range
    } else {
      shift_out(@low, 4, edit @bytes)
      @low = (@low % min_range) << 32
      @range = range << 32
    }
  }
}

pub fn Encoder.finish(take self) -> List<u8> {
  shift_out(@low, interval_size, edit @bytes)
  take @bytes
}

// Writes the top `count` bytes of `low`, after adding its carry to the bytes before.
fn shift_out(low: Int, count: Int, edit bytes: List<u8>) {
  if low >= full_range {
    last = bytes.find_last_where(byte => byte != 255) else panic("the interval stays below one")
    bytes[last] += 1
    bytes[last + 1..].fill(0)
  }

  for i in 1..=count { bytes.push(u8.wrap(low >> (8 * (interval_size - i)))) }
}

// `offset` is how far into the interval the file's number lies.
pub type Decoder { model: Model, offset: Int, range: Range, rest: [u8] } where 0 <= offset < range

pub fn Decoder.new(take model: Model, bytes: [u8]) -> Decoder {
  if bytes.size < interval_size { fail Damage.corrupt }
  offset = (Int(bytes.load_be32(0)) << 24) + Int(bytes.load_be32(3) % (1 << 24))
  Decoder { model, offset, range: full_range, rest: bytes[interval_size..] }
}

pub inline fn Decoder.get(edit self, context: Context) -> Bit {
  odds = @model[context]
  split = (@range >> 16) * Int(odds)
  bit = Int(@offset < split)
  @model[context] = adapted(odds, bit)
  var offset = if bit == 1 { @offset } else { @offset - split }
  var range = if bit == 1 { split } else { @range - split }
  if range < min_range {
    next = @rest.be32(0) else fail Damage.corrupt
    offset = (offset << 32) + Int(next)
    range <<= 32
    @rest = @rest[4..]
  }

  @offset = offset
  @range = range
  bit
}

// Fails unless the bytes end just where the encoder ended them.
pub fn Decoder.finish(self) {
  if @offset != 0 or not @rest.is_empty() { fail Damage.corrupt }
}
