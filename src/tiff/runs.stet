// The codes for runs of white and black dots that Group 4 takes from ITU-T T.4. A run is any codes
// for multiples of 64 dots, and then one for 0 to 63.
import cursor/bits { Reader, Writer }
import ./flaw { Flaw }

// These have the codes for 0 to 63 dots, and then those for 64, 128 and so on up to 1,728.
const white_codes = """
  00110101 000111 0111 1000 1011 1100 1110 1111
  10011 10100 00111 01000 001000 000011 110100 110101
  101010 101011 0100111 0001100 0001000 0010111 0000011 0000100
  0101000 0101011 0010011 0100100 0011000 00000010 00000011 00011010
  00011011 00010010 00010011 00010100 00010101 00010110 00010111 00101000
  00101001 00101010 00101011 00101100 00101101 00000100 00000101 00001010
  00001011 01010010 01010011 01010100 01010101 00100100 00100101 01011000
  01011001 01011010 01011011 01001010 01001011 00110010 00110011 00110100
  11011 10010 010111 0110111 00110110 00110111 01100100 01100101 01101000
  01100111 011001100 011001101 011010010 011010011 011010100 011010101 011010110 011010111
  011011000 011011001 011011010 011011011 010011000 010011001 010011010 011000 010011011
  """

const black_codes = """
  0000110111 010 11 10 011 0011 0010 00011
  000101 000100 0000100 0000101 0000111 00000100 00000111 000011000
  0000010111 0000011000 0000001000 00001100111 00001101000 00001101100 00000110111 00000101000
  00000010111 00000011000 000011001010 000011001011 000011001100 000011001101 000001101000
  000001101001 000001101010 000001101011 000011010010 000011010011 000011010100 000011010101
  000011010110 000011010111 000001101100 000001101101 000011011010 000011011011 000001010100
  000001010101 000001010110 000001010111 000001100100 000001100101 000001010010 000001010011
  000000100100 000000110111 000000111000 000000100111 000000101000 000001011000 000001011001
  000000101011 000000101100 000001011010 000001100110 000001100111
  0000001111 000011001000 000011001001 000001011011 000000110011 000000110100 000000110101
  0000001101100 0000001101101 0000001001010 0000001001011 0000001001100 0000001001101
  0000001110010 0000001110011 0000001110100 0000001110101 0000001110110 0000001110111
  0000001010010 0000001010011 0000001010100 0000001010101 0000001011010 0000001011011
  0000001100100 0000001100101
  """

// Both colors go on with these, for 1,792 to 2,560 dots.
const shared_codes = """
  00000001000 00000001100 00000001101 000000010010 000000010011 000000010100 000000010101
  000000010110 000000010111 000000011100 000000011101 000000011110 000000011111
  """

pub const max_code_size = 13
const max_code_dots = 2560

// `size` counts its bits.
data Code { value: u16, size: u8, dots: u16 }

fn codes_in(spellings: Str) -> List<Code> {
  words = spellings.words().list() + shared_codes.words().list()
  List.filled_by(words.size, i => Code {
    value: u16(words[i].parse_digits(2) else panic("a code is binary")),
    size: u8(words[i].size),
    dots: u16(if i < 64 { i } else { 64 * (i - 63) }),
  })
}

// For each value of the next `max_code_size` bits, this has the code that they start with.
fn index_of(codes: [Code]) -> List<Code?> {
  var index: List<Code?> = List.filled(1 << max_code_size, none)
  for code in codes {
    spare = max_code_size - Int(code.size)
    index[Int(code.value) << spare..(Int(code.value) + 1) << spare].fill(code)
  }

  index
}

const white: List<Code> = codes_in(white_codes)
const black: List<Code> = codes_in(black_codes)
const lookup: List<Code?> = index_of(white) + index_of(black)

pub inline fn put(edit writer: Writer, is_black: Bool, dots: Size) {
  codes = if is_black { black } else { white }
  var rest = dots
  while rest >= 64 {
    code = codes[63 + min(rest, max_code_dots) / 64]
    writer.put(code.value, code.size)
    rest -= code.dots
  }

  writer.put(codes[rest].value, codes[rest].size)
}

// Returns the number of dots in the next run, which may have no more than `room`.
pub inline fn get(edit reader: Reader, is_black: Bool, room: Size) -> Size {
  claim if succeeds { result <= room }

  var dots = 0
  loop {
    next = Int(reader.peek() >> (64 - max_code_size))
    code = lookup[(Int(is_black) << max_code_size) + next] else {
      fail if reader.remaining() < max_code_size { Flaw.too_few_rows } else { Flaw.bad_rows }
    }

    reader.skip(code.size) catch _ { fail Flaw.too_few_rows }
    if code.dots > room - dots { fail Flaw.bad_rows }
    dots += code.dots
    if code.dots < 64 { return dots }
  }
}
