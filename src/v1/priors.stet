// The odds that each context starts with. A page is decoded by itself, so it can't learn from the
// pages before it. These are learned once for all of them, and kept in the library.
import ./coder { Decoder, Model, Odds, Sink }
import ./contexts { Bit, Context }
import /src/damage { Damage }
import ./numbers

// Each level makes a one 5/4 times as likely, against a zero, as the level below does.
const level_count = 63
const even_level = 31
const level_odds: List<Odds> = List.filled_by(level_count, odds_at)

// About what it takes to store a prior. One that would save less than this is left at even odds.
const bits_per_prior = 12.0

type Level = u8 where it < level_count

pub type Priors { levels: List<Level> } where levels.size == contexts.count

// How many zeros and ones each context has had.
pub type Tally { counts: List<[Int; 2]> } where counts.size == contexts.count

pub fn Tally.new() -> Tally { Tally { counts: List.filled(contexts.count, [0, 0]) } }

pub Tally is Sink {
  inline fn put(edit self, context: Context, bit: Bit) { @counts[context][bit] += 1 }
}

pub fn Tally.add(edit self, other: Tally) {
  for context, [zeros, ones] in other.counts {
    @counts[context][0] += zeros
    @counts[context][1] += ones
  }
}

pub fn Tally.priors(self) -> Priors {
  Priors { levels: @counts.map(counts => best_level(counts[0], counts[1])) }
}

pub fn Priors.model(self) -> Model {
  var model = coder.even_model()
  for context, level in @levels { model[context] = level_odds[level] }
  model
}

// Writes each level that isn't even, after the gap before it. A last gap reaches the end.
pub fn put<S: Sink>(edit sink: S, priors: Priors) {
  var next = 0
  for context, level in priors.levels {
    if level == even_level { continue }
    numbers.put(edit sink, :prior_gap, context - next)
    numbers.put(edit sink, :prior_level, level)
    next = context + 1
  }

  numbers.put(edit sink, :prior_gap, contexts.count - next)
}

pub fn get(edit decoder: Decoder) -> Priors {
  var levels = List.filled(contexts.count, Level(even_level)), next = 0
  loop {
    context = next + numbers.get(edit decoder, :prior_gap)
    if context == contexts.count { return Priors { levels } }
    level = numbers.get(edit decoder, :prior_level)
    if context > contexts.count or level >= level_count { fail Damage.corrupt }
    levels[context] = Level(u8(level))
    next = context + 1
  }
}

// This is part of the format, so it's worked out in whole numbers.
fn odds_at(level: Int) -> Odds {
  var weight = 1 << 30
  for _ in even_level..level { weight = weight * 5 / 4 }
  for _ in level..even_level { weight = weight * 4 / 5 }
  Odds(u16(65536 * weight / (weight + (1 << 30))))
}

fn best_level(zeros: Int, ones: Int) -> Level {
  if F64(zeros + ones) <= bits_per_prior { return even_level }

  var best = Level(even_level), fewest_bits = F64(zeros + ones) - bits_per_prior
  for level, odds in level_odds {
    chance = F64(odds) / 65536.0
    bits = -F64(ones) * chance.log2() - F64(zeros) * (1.0 - chance).log2()
    if bits < fewest_bits { (best, fewest_bits) = (Level(u8(level)), bits) }
  }

  best
}
