fn items_of(context: Int, outcome: Int, count: Int) -> List<Item> {
  List.filled(count, Item(u32(32 * context + outcome)))
}

fn Model.class_of(self, context: Int) -> Int {
  @members.first_where(member => member.context == context)?.class else 0
}

fn Model.share(self, context: Int, outcome: Int) -> Int {
  @shares[@class_of(context) * outcome_count + outcome]
}

fn decoded(take writer: Writer) -> Model {
  bytes = writer.finish()
  var reader = Reader(bytes)
  model = get(edit reader)
  reader.finish()
  model
}

test "a context gets the odds that it had, and shares a class with those like it" {
  var tally = Tally.of(items_of(5, 0, 900) + items_of(6, 31, 1000) + items_of(7, 3, 2))
  tally.add(Tally.of(items_of(5, 9, 100) + items_of(900, 31, 500)))
  model = tally.model()
  expect model.share(5, 0) == 229 and model.share(5, 9) == 26 and model.share(6, 31) == 255
  expect model.class_of(900) == model.class_of(6) and model.class_count() == 3
  expect model.class_of(7) == 0 and model.share(7, 3) == 255
}

test "any model comes back" (drawn: List<(u16, u8, u8)>) {
  items = drawn.flat_map(((context, outcome, count)) => items_of(context, outcome % 32, count))
  model = Tally.of(items).model()
  var writer = Writer()
  put(edit writer, model)
  expect decoded(writer) == model
}

test "there are never too many classes" {
  items = List.filled_by(240, i => items_of(i, i / 16, 300) + items_of(i, 16 + i % 16, 300))
  expect Tally.of(items.flatten()).model().class_count() == max_classes
}

test "a class that doesn't exist, or shares that don't add up, are refused" {
  good = Tally().model()
  bad = each(
    Model { ..good, members: [Member { context: 3, class: 1 }] },
    Model { ..good, shares: good.shares.map(share => share + 1) },
    Model { ..good, shares: copy good.shares[..table_size] },
    Model { ..good, shares: good.shares.repeat(max_classes + 1) },
    Model { ..good, shares: [] },
  )

  var writer = Writer()
  put(edit writer, bad)
  expect decoded(writer) fails :corrupt
}
