// The positions that a search has found, filed by the planks that stay put while one is carried.
// One entry stands for all the places where the carried plank could be laid, so moving the same
// plank again needs no lookup.
import ./chart { Chart, SpanNumber, Spans, max_spans, rest_of, takes_first }

const initial_slot_bits = 6
const slots_per_carry = 3

pub data Carry {
  others: Spans,  // The planks that stay put. What's missing is the plank that's carried.
  open: Spans,    // Where it fits, less the positions that have been found.
  near: Spans,    // The spans that touch one of the others.
}

const no_carry = Carry { others: 0, open: 0, near: 0 }

// A slot has `base` more than an entry's index. Any lower number is left from an earlier search,
// so the slots don't have to be cleared. There are 2 to the power of `slot_bits` of them.
pub type Carries {
  pub entries: List<Carry> = [],
  size: u32 = 0,
  slots: List<u32> = List.filled(1 << initial_slot_bits, u32(0)),
  slot_bits: SlotBits = initial_slot_bits,
  base: u32 = 1,
}

type SlotBits = Int where 1 <= it <= 40

// Room is set aside for the expected number of entries, and costs nothing until it's used.
pub fn Carries.new(expected: Size) -> Carries {
  var table = Carries {}
  table.entries.reserve(expected)
  table.slots.reserve(2 * slots_per_carry * expected)
  table
}

pub inline fn Carries.clear(edit self) {
  @base += @size
  @size = 0
}

// Makes room for that many more calls of `find_or_add`.
pub inline fn Carries.reserve(edit self, more: Size) {
  needed = Int(@size) + more
  if needed > @entries.size or Int(@base) + needed > u32.max_value() { @grow(needed) }
}

fn Carries.grow(edit self, needed: Size) {
  @entries.grow_to(needed + needed / 8, no_carry)
  while 1 << @slot_bits < @entries.size * slots_per_carry { @slot_bits += 1 }
  @slots.fill(0)
  @slots.grow_to(1 << @slot_bits, 0)
  @base = 1
  for index in 0..@size {
    var slot = home(@entries[index].others, @slot_bits)
    while @slots[slot] != 0 { slot = (slot + 1) % @slots.size }
    @slots[slot] = u32(@base + index)
  }
}

// Returns the index of the entry for lifting that plank and leaving the others. It's hard to
// predict whether there is one, so a new entry is always written, and then counted or not.
pub inline fn Carries.find_or_add(
  edit self,
  chart: Chart,
  others: Spans,
  lifted: SpanNumber,
) -> u32 {
  claim @entries[result].others == others
  claim @entries[..old @size] == (old @entries)[..old @size]
  claim @size == old @size + Int(result == old @size)
  claim if result == old @size { @entries[result].is_fresh(chart, lifted) }

  fresh = @size
  @entries[fresh] = Carry.new(chart, others, lifted)

  var slot = home(others, @slot_bits)
  var index = @index_in(slot)
  while @entries[index].others != others {
    slot = (slot + 1) & (@slots.size - 1)
    index = @index_in(slot)
  }

  @slots[slot] = @base + index
  @size += u32(index == fresh)
  index
}

// An empty slot leads to the entry that isn't counted yet.
inline fn Carries.index_in(self, slot: Int) -> u32 {
  if @slots[slot] < @base { @size } else { @slots[slot] - @base }
}

inline fn Carry.new(chart: Chart, others: Spans, lifted: SpanNumber) -> Carry {
  claim result.others == others and result.is_fresh(chart, lifted)

  var near: Spans = 0, blocked = others, left = others
  loop {
    invariant is_gathered(chart, others, left, near, blocked)

    for _ in 0..3 {
      invariant is_gathered(chart, others, left, near, blocked)

      proof if left != 0 { takes_first(left) }
      near |= chart.touching[left.trailing_zeros()]
      blocked |= chart.crossing[left.trailing_zeros()]
      left = rest_of(left)
    }

    if left == 0 { break }
  }

  Carry { others, open: chart.same_length[lifted] & ~blocked, near }
}

// It's open wherever the plank fits, and near whatever touches one of the others.
spec fn Carry.is_fresh(self, chart: Chart, lifted: SpanNumber) -> Bool {
  every n in 0..max_spans {
    is_blocked = has_bit(@others, n) or is_related(chart.crossing, @others, 0, n)
    has_bit(@open, n) == (has_bit(chart.same_length[lifted], n) and not is_blocked)
      and has_bit(@near, n) == is_related(chart.touching, @others, 0, n)
  }
}

spec fn is_gathered(chart: Chart, others: Spans, left: Spans, near: Spans, blocked: Spans) -> Bool {
  every n in 0..max_spans {
    (has_bit(others, n) or not has_bit(left, n))
      and has_bit(near, n) == is_related(chart.touching, others, left, n)
      and has_bit(blocked, n) == (has_bit(others, n) or is_related(chart.crossing, others, left, n))
  }
}

// Says whether span n is in the mask of any of those planks, apart from the ones that are left.
spec fn is_related(masks: [Spans; max_spans + 1], planks: Spans, left: Spans, n: Int) -> Bool {
  any plank in 0..max_spans {
    has_bit(planks, plank) and not has_bit(left, plank) and has_bit(masks[plank], n)
  }
}

inline fn home(others: Spans, slot_bits: SlotBits) -> Int {
  Int((others *% 0x9e37_79b9_7f4a_7c15) >> (64 - slot_bits))
}
