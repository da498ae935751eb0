// The positions that a search has found, in the order that it found them. That makes the one list
// its queue, its record of how it got to each position, and the storage behind its hash table.
import ./position { Position }

const initial_slots = 1024

// With the table this sparse, the first slot that's tried nearly always settles a lookup.
const slots_per_visit = 3

// `parent` is the index of the visit that led here.
pub data Visit { position: Position, parent: u32 }

// A slot has 1 more than a visit's index, or 0 if it's empty. Their number is a power of two.
pub type Visited { pub readonly visits: List<Visit>, slots: List<u32> }

// Room is set aside for the expected number of visits, and costs nothing until it's used.
pub fn Visited.new(expected: Size) -> Visited {
  var visited = Visited { visits: [], slots: List.filled(initial_slots, u32(0)) }
  visited.visits.reserve(expected)
  visited.slots.reserve(2 * slots_per_visit * expected)
  visited
}

// One search is usually much like the last, so the table shrinks only if that left it nearly empty.
pub fn Visited.clear(edit self) {
  claim @visits.is_empty()

  if @visits.size * 64 < @slots.size { @slots.truncate(max(initial_slots, @slots.size / 4)) }
  @visits.clear()
  @slots.fill(0)
}

// Does nothing if the position was found before.
pub inline fn Visited.add(edit self, visit: Visit) {
  claim @visits == old @visits or @visits == old @visits + [visit]
  claim any found in @visits { found.position == visit.position }

  slot = @find_slot(visit.position)
  if @slots[slot] != 0 { return }
  @visits.push(visit)
  @slots[slot] = u32(@visits.size)
  if @visits.size * slots_per_visit > @slots.size { @grow() }
}

fn Visited.grow(edit self) {
  @slots.fill(0)
  @slots.grow_to(4 * @slots.size, 0)
  for index, visit in @visits { @slots[@find_slot(visit.position)] = u32(index + 1) }
}

// Returns the position's slot, or else the empty one where it belongs.
inline fn Visited.find_slot(self, position: Position) -> Int {
  mask = @slots.size - 1
  var slot = Int(hash(position) & u64(mask))
  while @slots[slot] != 0 and @visits[@slots[slot] - 1].position != position {
    slot = (slot + 1) & mask
  }

  slot
}

// The reach shares bits with the layout, so it's scrambled first, or those would cancel.
inline fn hash(position: Position) -> u64 {
  key = position.layout ^ (position.reach *% 0xff51_afd7_ed55_8ccd).rotate_left(32)
  factor: u64 = 0xc4ce_b9fe_1a85_ec53
  key.mul_high(factor) ^ (key *% factor)
}
