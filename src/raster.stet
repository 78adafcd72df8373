// Codes the dots of some rows of a page, with a guide that predicts them. From the top of the
// stack:
//
//   a series   the gaps between the surprises
//   8 bits     for each lane, its first state
//   the rest   for each nibble, the bits that lead to its lane's next state
//
// The guide only supplies contexts, so a poor one costs room but can never change a dot.
import ./ans { Rule }
import ./area { Area }
import ./bit_stack { Reader, Writer, low_bits }
import ./damage { Damage }
import ./model { Model, context_count, max_classes, state_bits, table_size }
import ./nibbles { Nibbles, Outcome, outcome_count }
import ./series
import ./sweep { Sweep, lane_count, strip_size }

const state_count = 1 << state_bits
const class_size = 2 * state_count
const all_states = max_classes * class_size

// A nibble that has no share is coded with its table's last state, which pops the next state and
// then the nibble itself.
const escape_bits = state_bits + 4

const batch_size = 2048

type Class = u8 where it < max_classes

// `states` has each table's states in the order of their ranks.
pub type Encoder {
  classes: Box<[Class; context_count]>,
  rules: Box<[Rule; max_classes * outcome_count]>,
  states: Box<[u8; all_states]>,
}

// From the low end, a step has the base of the next state, the nibble, and four bits that say how
// many bits to pop. So the nibble's last dot is just where it picks the next one's table.
pub type Decoder { classes: Box<[Class; context_count]>, steps: Box<[u16; all_states]> }

pub fn Encoder.new(odds: Model) -> Encoder {
  var encoder = Encoder {
    classes: classes_of(odds),
    rules: Box.of([Rule {}; max_classes * outcome_count]),
    states: Box.of([0; all_states]),
  }

  for table in 0..2 * odds.class_count() {
    shares = shares_of(odds, table)
    var rank = table * state_count
    ans.each_step(shares, state_bits, (state, step) => {
      encoder.states[rank + step.rank] = u8(state)
    })

    last_rank = u16(rank + state_count - 1)
    for nibble, share in shares[..table_size] {
      encoder.rules[table * table_size + nibble] = if share > 0 {
        Rule(share, rank, state_bits)
      } else {
        Rule { bias: u16((escape_bits << 12) + (nibble << state_bits)), rank_bias: last_rank }
      }

      rank += share
    }
  }

  encoder
}

pub fn Decoder.new(odds: Model) -> Decoder {
  var decoder = Decoder { classes: classes_of(odds), steps: Box.of([0; all_states]) }
  decoder.steps[..odds.class_count() * class_size].parallel_chunks(
    16 * class_size,
    (first, edit steps) => {
      for at in 0..steps.size by state_count {
        edit table = steps[at..at + state_count]
        ans.each_step(shares_of(odds, (first + at) / state_count), state_bits, (state, step) => {
          table[state] = if step.symbol == table_size {
            escape_bits << 12
          } else {
            u16((step.bit_count << 12) + (step.symbol << state_bits) + step.base)
          }
        })
      }
    },
  )

  decoder
}

pub fn Encoder.put(self, edit writer: Writer, dots: Nibbles) {
  var states = [u8(0); lane_count], pieces = [u64(0); batch_size / lane_count]
  for batch in reverse 0..dots.contexts.size.ceil_div(batch_size) {
    contexts = dots.contexts.chunk_up_to(batch, batch_size)
    @undo_all(contexts, dots.outcomes.chunk_up_to(batch, batch_size), edit states, edit pieces)
    writer.push_all(pieces[..contexts.size / lane_count])
  }

  for state in reverse states { writer.push(state, state_bits) }
  series.put(edit writer, dots.surprise_gaps)
}

// Codes nibbles that are all in one lane, which `Decoder.get_next` then reads.
pub fn Encoder.put_lane(self, edit writer: Writer, dots: Nibbles) {
  var state = u8(0)
  for i, context in reverse dots.contexts {
    var piece = Piece {}
    @undo(context, dots.outcomes[i], edit state, edit piece)
    writer.push(piece.bits, piece.count)
  }

  writer.push(state, state_bits)
}

// Makes a piece for `Writer.push_all` from each round of the lanes. Here and in the decoder, each
// lane has a variable of its own, since an array would be kept in a vector.
simd fn Encoder.undo_all(
  self,
  contexts: [u16],
  outcomes: [Outcome],
  edit states: [u8; lane_count],
  edit pieces: [u64; batch_size / lane_count],
) {
  require contexts.size == outcomes.size <= batch_size

  var a = states[0], b = states[1], c = states[2], d = states[3]
  for round in reverse 0..contexts.size / lane_count {
    var piece = Piece {}
    at = lane_count * round
    @undo(contexts[at + 3], outcomes[at + 3], edit d, edit piece)
    @undo(contexts[at + 2], outcomes[at + 2], edit c, edit piece)
    @undo(contexts[at + 1], outcomes[at + 1], edit b, edit piece)
    @undo(contexts[at], outcomes[at], edit a, edit piece)
    pieces[round] = (piece.bits <<% 8) | u64(piece.count)
  }

  states = [a, b, c, d]
}

data Piece { bits: u64 = 0, count: Int = 0 }

inline fn Encoder.undo(self, context: u16, outcome: Outcome, edit state: u8, edit piece: Piece) {
  undoing = @rules[Int(@classes[context]) * outcome_count + outcome].undo(state, state_bits)
  piece.bits = (piece.bits <<% undoing.bit_count) | undoing.bits
  piece.count += undoing.bit_count
  state = @states[undoing.rank]
}

// A decoder's state, with the last nibble in the bits above it.
pub type Lane { bits: u64 }

pub inline fn Lane.new(edit reader: Reader) -> Lane { Lane { bits: reader.pop(state_bits) } }

// The dot before a row is white.
pub inline fn Lane.start_row(edit self) { @bits %= state_count }

pub fn Lane.is_at_end(self) -> Bool { @bits % state_count == 0 }

pub inline fn Decoder.get_next(self, edit reader: Reader, edit lane: Lane, context: u16) -> u8 {
  reader.skip(@step(edit lane, context, reader.peek()))
  u8(lane.bits >> state_bits) & 15
}

// Returns how many bits it took from `word`.
inline fn Decoder.step(self, edit lane: Lane, context: u16, word: u64) -> Int {
  step = u64(@steps[Int(@classes[context]) * class_size + Int(lane.bits % class_size)])
  count = Int(step >> 12)
  lane.bits = step | low_bits(word, count)
  count
}

// Turns the guide into the page.
pub simd fn Decoder.get(self, edit reader: Reader, area: Area, edit page: [u8]) {
  gaps = series.get(edit reader)
  var states = [u8(0); lane_count]
  for edit state in states { state = u8(reader.pop(state_bits)) }

  // The next surprise is this many spans from the start of the row.
  var surprise_count = 0, surprise = gaps.first() else 0
  for first in 0..area.row_size() by strip_size {
    var rows = Sweep(area, page, first)
    for y in 0..area.height {
      rows.start_row(page, y)
      while surprise < rows.span_count() and surprise_count < gaps.size {
        rows.add_surprise(surprise)
        surprise_count += 1
        surprise += 1 + (gaps.get(surprise_count) else 0)
      }

      surprise -= rows.span_count()
      @get_row(edit reader, edit states, edit rows)
      rows.write_row(edit page, y)
    }
  }

  if surprise_count < gaps.size or states != [0; lane_count] { fail Damage.corrupt }
}

simd fn Decoder.get_row(
  self,
  edit reader: Reader,
  edit states: [u8; lane_count],
  edit rows: Sweep,
) {
  lane_size = rows.make_lanes()
  rows.clear_nibbles()
  if lane_size == 0 { return }

  var a = start_lane(rows, 0, states[0]), b = start_lane(rows, lane_size, states[1])
  var c = start_lane(rows, 2 * lane_size, states[2]), d = start_lane(rows, 3 * lane_size, states[3])
  var bits = copy reader
  for i in 0..lane_size {
    var word = bits.peek()
    count = @get_nibble(i, edit a, edit word, edit rows)
      + @get_nibble(lane_size + i, edit b, edit word, edit rows)
      + @get_nibble(2 * lane_size + i, edit c, edit word, edit rows)
      + @get_nibble(3 * lane_size + i, edit d, edit word, edit rows)
    bits.skip(count)
  }

  states = [u8.wrap(a.bits), u8.wrap(b.bits), u8.wrap(c.bits), u8.wrap(d.bits)]
  reader = bits
}

inline fn start_lane(rows: Sweep, first: Int, state: u8) -> Lane {
  Lane { bits: (u64(rows.dot_above_left(rows.slot(first))) << state_bits) | u64(state) }
}

// Returns how many bits it took from `word`.
inline fn Decoder.get_nibble(
  self,
  number: Int,
  edit lane: Lane,
  edit word: u64,
  edit rows: Sweep,
) -> Int {
  slot = rows.slot(number)
  count = @step(edit lane, rows.context(slot), word)
  word >>= count
  rows.set_nibble(slot, u8.wrap(lane.bits >> state_bits))
  count
}

fn classes_of(odds: Model) -> Box<[Class; context_count]> {
  var classes = Box.of([Class(0); context_count])
  for member in odds.members { classes[member.context] = member.class }
  classes
}

// The last share is the escape's.
fn shares_of(odds: Model, table: Int) -> List<Int> { odds.shares.chunk(table, table_size) + [1] }
