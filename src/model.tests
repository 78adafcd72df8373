import ./tallying

// Each of `seen` is a context, an outcome, and how often they came together.
fn tally_of(seen: [(Int, Int, Int)]) -> Tally {
  tallying.tally_of(Nibbles {
    contexts: seen.flat_map(((context, _, count)) => List.filled(count, u16(context))),
    outcomes: seen.flat_map(
      ((_, outcome, count)) => List.filled(count, nibbles.Outcome(u8(outcome)))
    ),
    surprise_gaps: [],
  })
}

fn Model.class_of(self, context: Int) -> Int {
  @members.first_where(member => member.context == context)?.class else 0
}

fn Model.share(self, context: Int, outcome: Int) -> Int {
  @shares[@class_of(context) * outcome_count + outcome]
}

fn decoded(take writer: Writer) -> Model {
  bytes = writer.finish()
  var reader = Reader(bytes)
  model = get(edit reader)
  reader.finish()
  model
}

test "a context gets the odds that it had, and shares a class with those like it" {
  var tally = tally_of([(5, 0, 900), (6, 31, 1000), (7, 3, 2)])
  tally.add(tally_of([(5, 9, 100), (900, 31, 500)]))
  model = tally.model()
  expect model.share(5, 0) == 229 and model.share(5, 9) == 26 and model.share(6, 31) == 255
  expect model.class_of(900) == model.class_of(6) and model.class_count() == 3
  expect model.class_of(7) == 0 and model.share(7, 3) == 255
}

test "any model comes back" (drawn: List<(u16, u8, u8)>) {
  seen = drawn.map(((context, outcome, count)) => (Int(context), Int(outcome) % 32, Int(count)))
  model = tally_of(seen).model()
  var writer = Writer()
  put(edit writer, model)
  expect decoded(writer) == model
}

test "there are never too many classes" {
  seen = List.filled_by(480, i => (i / 2, if i % 2 == 0 { i / 32 } else { 16 + i / 2 % 16 }, 300))
  expect tally_of(seen).model().class_count() == max_classes
}

test "a class that doesn't exist, or shares that don't add up, are refused" {
  good = Tally().model()
  bad = each(
    Model { ..good, members: [Member { context: 3, class: 1 }] },
    Model { ..good, shares: good.shares.map(share => share + 1) },
    Model { ..good, shares: copy good.shares[..table_size] },
    Model { ..good, shares: good.shares.repeat(max_classes + 1) },
    Model { ..good, shares: [] },
  )

  var writer = Writer()
  put(edit writer, bad)
  expect decoded(writer) fails :corrupt
}
