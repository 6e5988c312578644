// What is stone just now, and when it wakes.

// The game moves in ticks of a fixed length, so that it plays the same on every screen.
pub const ticks_a_second = 200

pub const max_stones = 3
pub const stone_ticks = 6 * ticks_a_second
pub const gnome_ticks = 10 * ticks_a_second

// Whatever can be turned to stone. A thing is known by its position in its garden's list.
pub type Subject = basilisk | thing(Int)

pub data Stone { subject: Subject, made_at: Int, wakes_at: Int }

// The queue has the oldest stone first.
pub type Stones { pub readonly queue: List<Stone>, pub readonly now: Int }
  claim @queue.size <= 3
  // Nothing is stone twice over, and each stone is due to wake after all the older ones.
  claim every later in 0..@queue.size {
    every earlier in 0..later {
      @queue[earlier].subject != @queue[later].subject
        and @queue[earlier].wakes_at < @queue[later].wakes_at
    }
  }
  // Every stone is given from six to ten seconds, at 200 ticks a second, and doesn't outstay them.
  claim every stone in @queue {
    stone.made_at <= @now < stone.wakes_at and 1200 <= stone.wakes_at - stone.made_at <= 2000
  }

pub fn Stones.new() -> Stones { Stones { queue: [], now: 0 } }

pub fn Stones.has(self, subject: Subject) -> Bool { @queue.any(stone => stone.subject == subject) }

// Whether the subject was turned to stone on the latest tick, and so has all of its time left.
pub spec fn Stones.is_fresh(self, subject: Subject) -> Bool {
  @queue.last() is some(newest) and newest.subject == subject and newest.made_at == @now
}

// How many more ticks the subject will be stone for, or none if it's awake.
pub fn Stones.ticks_left(self, subject: Subject) -> Int? {
  found = try @queue.first_where(stone => stone.subject == subject)
  found.wakes_at - @now
}

// How much of its time as stone the subject has left, from 1 down to 0, or none if it's awake.
pub fn Stones.share_left(self, subject: Subject) -> F64? {
  found = try @queue.first_where(stone => stone.subject == subject)
  F64(found.wakes_at - @now) / F64(found.wakes_at - found.made_at)
}

// Turns the subject to stone, and wakes the oldest stone if there's no room for another. The oldest
// has to wake first, so it lasts for more than `ticks` if an older stone isn't due by then.
pub fn Stones.petrify(edit self, subject: Subject, ticks: Int = stone_ticks) {
  require stone_ticks <= ticks <= gnome_ticks
  require @queue.all(stone => stone.wakes_at < @now + gnome_ticks)

  spec before = old @queue
  claim @has(subject) and @now == old @now
  claim if old @has(subject) {
    @queue == before
  } else {
    @queue[..@queue.size - 1] == (if before.size == 3 { before[1..] } else { before })
      and @is_fresh(subject)
      and @queue[@queue.size - 1].wakes_at
        == max(@now + ticks, (before.last()?.wakes_at else @now) + 1)
  }

  claim every other: Subject {
    if @has(other) { other == subject or old @has(other) }
  }

  if @has(subject) { return }
  if @queue.size == max_stones { _ = @queue.remove(0) }
  others_wake_by = @queue.last()?.wakes_at else @now
  wakes_at = max(@now + ticks, others_wake_by + 1)
  @queue.push(Stone { subject, made_at: @now, wakes_at })
}

// Lets one tick pass, and wakes the stones whose time is up.
pub fn Stones.tick(edit self) {
  spec before = old @queue
  claim @now == old @now + 1
  claim @queue.size <= before.size and @queue == before[before.size - @queue.size..]
  claim every subject: Subject {
    if @has(subject) { old @has(subject) }
  }

  // A stone never gives way under him before its time.
  claim every i in 0..before.size - @queue.size { before[i].wakes_at == @now }

  @now += 1
  now = @now
  due = @queue.find_where(stone => stone.wakes_at > now) else @queue.size
  @queue.remove_range(0, due)
}
