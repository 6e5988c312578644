fn subjects(stones: Stones) -> List<Subject> { stones.queue.map(stone => stone.subject) }

fn pass(edit stones: Stones, ticks: Int) {
  for _ in 0..ticks { stones.tick() }
}

test "a fourth stone wakes the oldest, and the basilisk counts as one" {
  var stones = Stones()
  for id in [7, 2, 5] { stones.petrify(:thing(id)) }
  stones.petrify(:basilisk)
  expect subjects(stones) == [:thing(2), :thing(5), :basilisk]
}

test "each stone wakes six seconds after it was made" {
  var stones = Stones()
  stones.petrify(:thing(0))
  pass(edit stones, 300)
  stones.petrify(:thing(1))
  expect stones.share_left(:thing(0)) == 0.75 and stones.ticks_left(:thing(0)) == 900
  pass(edit stones, 899)
  expect subjects(stones) == [:thing(0), :thing(1)]
  pass(edit stones, 1)
  expect subjects(stones) == [:thing(1)]
  expect stones.share_left(:thing(0)) is none and stones.ticks_left(:thing(0)) is none
}

test "staring at a stone doesn't make it last longer or move it down the queue" {
  var stones = Stones()
  stones.petrify(:thing(0))
  pass(edit stones, 600)
  stones.petrify(:thing(1))
  stones.petrify(:thing(0))
  expect subjects(stones) == [:thing(0), :thing(1)]
  expect stones.share_left(:thing(0)) == 0.5
}

test "a gnome's share, and that of a stone that waits for him, run down evenly from full" {
  var stones = Stones()
  stones.petrify(:thing(0), ticks: gnome_ticks)
  expect stones.share_left(:thing(0)) == 1.0
  pass(edit stones, 401)
  stones.petrify(:thing(1))
  expect stones.share_left(:thing(1)) == 1.0
  pass(edit stones, 599)
  expect stones.share_left(:thing(0)) == 0.5
  pass(edit stones, 201)
  expect stones.share_left(:thing(1)) == 0.5
}
