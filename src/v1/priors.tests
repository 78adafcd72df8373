import ./coder { Encoder }

test "the levels run from the lowest odds to the highest" {
  expect level_odds.is_sorted()
  expect level_odds[0] == 64 and level_odds[62] == 65471
  expect level_odds[even_level] == coder.even_odds
}

test "a context starts near the share of ones that it had, unless it's too rare to pay" {
  var tally = Tally(), other = Tally()
  for i in 0..1000 {
    tally.put(5, Int(i % 10 == 0))
    other.put(6, 1)
  }

  for _ in 0..5 { tally.put(7, 1) }
  tally.add(other)
  model = tally.priors().model()
  expect 6000 < model[5] < 7000 and model[6] == 65471
  expect model[7] == coder.even_odds and model[8] == coder.even_odds
}

test "priors come back" (changes: List<(Context, Level)>) {
  var levels = List.filled(contexts.count, Level(even_level))
  for (context, level) in changes { levels[context] = level }

  var encoder = Encoder(coder.even_model())
  put(edit encoder, Priors { levels })
  bytes = encoder.finish()
  var decoder = Decoder(coder.even_model(), bytes)
  expect get(edit decoder).levels == levels
}

test "a context or a level that doesn't exist is refused" {
  (gap, level) = each((contexts.count + 1, 0), (0, level_count))
  var encoder = Encoder(coder.even_model())
  numbers.put(edit encoder, :prior_gap, gap)
  numbers.put(edit encoder, :prior_level, level)
  bytes = encoder.finish()
  var decoder = Decoder(coder.even_model(), bytes)
  expect get(edit decoder) fails :corrupt
}
