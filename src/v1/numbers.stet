// Codes whole numbers as bits, so that the common values of each field become cheap.
//
// A number plus one is written as its count of binary digits, in unary, and then its digits after
// the first (Elias's gamma code). Up to 1,022, each digit's context is all the digits before it, so
// the model can learn the odds of every such value.
import leb128
import ./coder { Decoder, Sink }
import ./contexts { Context, Field }
import /src/damage { Damage }

const max_digits = 40  // This is ample for the difference between any two positions.
const max_learned_digits = 9

pub type Number = Int where 0 <= it < 1 << (max_digits + 1)

pub fn put<S: Sink>(edit sink: S, field: Field, number: Int) {
  require 0 <= number < 1 << max_digits

  value = number + 1
  digits = value.bit_width() - 1
  for i in 0..=digits { sink.put(field.first_context() + i, Int(i < digits)) }
  for i in reverse 0..digits {
    sink.put(digit_context(field, digits, value >> (i + 1)), (value >> i) & 1)
  }
}

pub fn get(edit decoder: Decoder, field: Field) -> Number {
  var digits = 0
  while decoder.get(field.first_context() + digits) == 1 {
    if digits == max_digits { fail Damage.corrupt }
    digits += 1
  }

  var value = 1
  for _ in 0..digits {
    value = 2 * value + decoder.get(digit_context(field, digits, value))
  }

  value - 1
}

// The numbers 0, -1, 1, -2, 2… are coded as 0, 1, 2, 3, 4…
pub fn put_signed<S: Sink>(edit sink: S, field: Field, number: Int) {
  put(edit sink, field, Int(leb128.zigzag(number)))
}

pub fn get_signed(edit decoder: Decoder, field: Field) -> Int {
  leb128.from_zigzag(u64(get(edit decoder, field)))
}

// A field's first 64 contexts are for the unary part. The next is for every digit of a large
// number.
fn digit_context(field: Field, digits: Int, so_far: Int) -> Context {
  field.first_context() + 64 + if digits <= max_learned_digits { (1 << digits) + so_far } else { 0 }
}
