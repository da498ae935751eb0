import random

test "it gives a key's latest verdict or nothing, and never another key's" {
  var memo = Memo.new(2, each(1, 7, 64)), model = Map<List<u64>, Verdict>(), rng = random.new(1)
  verdicts: List<Verdict> = [:unsolvable, :too_big, :par(0), :par(1), :par(500)]
  for _ in 0..2000 {
    key: List<u64> = [u64(rng.below(8)) << 61, u64(rng.between(1, 8))]
    place = memo.place_for(key)
    if memo.get(place, key) is some(recalled) { expect model.get(key) == recalled }

    verdict = verdicts[rng.below(verdicts.size)]
    memo.put(place, key, verdict)
    model[key] = verdict
    expect memo.get(place, key) == verdict
  }
}
