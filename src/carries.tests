import random

test "a layout keeps its index through growing, and loses it when the table is cleared" {
  var table = Carries.new(100), rng = random.new(1)
  table.base = each(1, u32.max_value() - 50)  // The slots' numbers soon run out.
  for additions in [10, 30, 30, 20_000, 10, 2000] {
    var model = Map<Spans, u32>()
    table.clear()
    for _ in 0..additions {
      others = u64(rng.below(5000)) << 50
      table.reserve(1)
      index = table.find_or_add(Chart.new(), others, 0)
      expect index == model.get_or_insert(others, u32(model.size))
      expect table.entries[index].others == others
    }
  }
}
