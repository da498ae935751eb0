// The positions that a search has found, filed by the planks that stay put while one is carried.
// One entry stands for all the places where the carried plank could be laid, so moving the same
// plank again needs no lookup.
import ./chart { Chart, SpanNumber, Spans, rest_of }

const initial_slot_bits = 6
const slots_per_carry = 3

pub data Carry {
  others: Spans,  // The planks that stay put. What's missing is the plank that's carried.
  open: Spans,    // Where it fits, less the positions that have been found.
  near: Spans,    // The spans that touch one of the others.
}

const no_carry = Carry { others: 0, open: 0, near: 0 }

// A slot has `base` more than an entry's index. Any lower number is left from an earlier search,
// so the slots don't have to be cleared. There are 2 to the power of `slot_bits` of them.
pub type Carries {
  pub entries: List<Carry> = [],
  size: u32 = 0,
  slots: List<u32> = List.filled(1 << initial_slot_bits, u32(0)),
  slot_bits: SlotBits = initial_slot_bits,
  base: u32 = 1,
}

type SlotBits = Int where 1 <= it <= 40

// Room is set aside for the expected number of entries, and costs nothing until it's used.
pub fn Carries.new(expected: Size) -> Carries {
  var table = Carries {}
  table.entries.reserve(expected)
  table.slots.reserve(2 * slots_per_carry * expected)
  table
}

pub inline fn Carries.clear(edit self) {
  @base += @size
  @size = 0
}

// Makes room for that many more calls of `find_or_add`.
pub inline fn Carries.reserve(edit self, more: Size) {
  needed = Int(@size) + more
  if needed > @entries.size or Int(@base) + needed > u32.max_value() { @grow(needed) }
}

fn Carries.grow(edit self, needed: Size) {
  @entries.grow_to(needed + needed / 8, no_carry)
  while 1 << @slot_bits < @entries.size * slots_per_carry { @slot_bits += 1 }
  @slots.fill(0)
  @slots.grow_to(1 << @slot_bits, 0)
  @base = 1
  for index in 0..@size {
    var slot = home(@entries[index].others, @slot_bits)
    while @slots[slot] != 0 { slot = (slot + 1) % @slots.size }
    @slots[slot] = u32(@base + index)
  }
}

// Returns the index of the entry for lifting that plank and leaving the others. It's hard to
// predict whether there is one, so a new entry is always written, and then counted or not.
pub inline fn Carries.find_or_add(
  edit self,
  chart: Chart,
  others: Spans,
  lifted: SpanNumber,
) -> u32 {
  fresh = @size
  @entries[fresh] = Carry.new(chart, others, lifted)

  var slot = home(others, @slot_bits)
  var index = @index_in(slot)
  while @entries[index].others != others {
    slot = (slot + 1) & (@slots.size - 1)
    index = @index_in(slot)
  }

  @slots[slot] = @base + index
  @size += u32(index == fresh)
  index
}

// An empty slot leads to the entry that isn't counted yet.
inline fn Carries.index_in(self, slot: Int) -> u32 {
  if @slots[slot] < @base { @size } else { @slots[slot] - @base }
}

inline fn Carry.new(chart: Chart, others: Spans, lifted: SpanNumber) -> Carry {
  var near: Spans = 0, blocked = others, left = others
  loop {
    for _ in 0..3 {
      near |= chart.touching[left.trailing_zeros()]
      blocked |= chart.crossing[left.trailing_zeros()]
      left = rest_of(left)
    }

    if left == 0 { break }
  }

  Carry { others, open: chart.same_length[lifted] & ~blocked, near }
}

inline fn home(others: Spans, slot_bits: SlotBits) -> Int {
  Int((others *% 0x9e37_79b9_7f4a_7c15) >> (64 - slot_bits))
}
