import ./samples { expect_well_made }
import ./solver { Solver }

fn brief_of(width: u8, height: u8, take stock: Stock) -> Brief {
  Brief { lake: Lake { width, height }, stock }
}

fn briefs() -> List<Brief> {
  [
    brief_of(7, 5, [1, 2, 3]),
    brief_of(3, 1, [1]),
    brief_of(3, 1, [2]),
    brief_of(8, 1, [1, 5]),
    brief_of(15, 1, [3, 5]),  // She can't keep both planks all the way.
    brief_of(8, 9, [3, 5]),   // Every route has to go west at some point.
    brief_of(4, 9, [1, 7]),   // The long plank only fits north to south.
    brief_of(5, 3, [1, 1, 1, 1, 1, 1, 2, 2]),
    brief_of(255, 255, [127, 254]),
  ]
}

// On the most awkward of those lakes, about one attempt in 700 works out.
fn drafts_for(brief: Brief) -> List<Puzzle> {
  var rng = random.new(1), drafts = List<Puzzle>()
  for _ in 0..100_000 {
    drafts.push(draft(brief, edit rng) else continue)
    if drafts.size == 50 { break }
  }

  expect drafts.size == 50
  drafts
}

test "a draft is well made, and can be solved" {
  brief = each(briefs())
  var searcher = Solver.new(1_000_000)
  for drafted in drafts_for(brief) {
    expect_well_made(drafted, brief.lake, brief.stock)
    expect searcher.solve(drafted) is :par(_)
  }
}

test "there's no draft if the planks can't add up to the lake" {
  var rng = random.new(1)
  for _ in 0..100 { expect draft(brief_of(6, 5, [2, 4]), edit rng) is none }
}
