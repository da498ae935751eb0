// Lemmas about where she can walk.
import ./puzzle { Point, Span }
import ./rules { Walk, can_walk, is_joined, is_walk }

pub proof fn stands_still(planks: [Span], start: Point) {
  claim can_walk(planks, start, start)

  is_witness(planks, Walk { points: [start] }, start, start)
}

pub proof fn walks_on(planks: [Span], start: Point, here: Point, there: Point) {
  require can_walk(planks, start, here), is_joined(planks, here, there)
  claim can_walk(planks, start, there)

  unfold can_walk(planks, start, here)
  prove every walk: Walk {
    if is_walk(planks, walk.points, start, here) { can_walk(planks, start, there) }
  } by {
    is_witness(planks, Walk { points: walk.points + [there] }, start, there)
  }
}

proof fn is_witness(planks: [Span], walk: Walk, from: Point, to: Point) {
  require is_walk(planks, walk.points, from, to)
  claim can_walk(planks, from, to)
}

// If no plank has just one end on her side, she can't leave it.
pub proof fn stays_on_side(planks: [Span], from: Point, to: Point, is_on_side: fn(Point) -> Bool) {
  require can_walk(planks, from, to), is_on_side(from)
  require every plank in planks { is_on_side(plank.from) == is_on_side(plank.to) }
  claim is_on_side(to)

  prove every walk: Walk {
    if is_walk(planks, walk.points, from, to) { is_on_side(to) }
  } by {
    prove every i in 0..walk.points.size { is_on_side(walk.points[i]) }
  }
}
