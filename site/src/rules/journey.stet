// A journey is either a walk, which goes through all the gardens to the party, or a visit to just
// one of them.
import ./basilisk { Basilisk, Wish }
import ./garden { Mishap }
import ./gardens
import ./geometry { Point }
import ./progress { GardenNumber, Progress, Sculpture }
import ./score { Score }
import ./stones { Subject, ticks_a_second }
import ./world { World }

// After a mishap he stands still for a moment, or a key that's still held would run him back in.
const daze_ticks = 110

pub const detour_seconds = 60

pub type Event =
  | sprang
  | petrified(Subject)
  | woke(Subject)
  | picked_flower
  | tumbled(mishap: Mishap, spot: Point)
  | crossed(Crossing)
  | left_garden

// How a garden went, up to its gate. No other file can make one, so none is ever made up.
pub type Crossing {
  pub readonly garden: GardenNumber,
  pub readonly score: Score,
  pub readonly has_flower: Bool,
}

// What he has spent on a garden since he entered or restarted it.
pub data Attempt { ticks: Size = 0, stones: Size = 0 }

pub fn Attempt.score(self) -> Score {
  // The time is rounded down to a tenth of a second, which is 20 ticks.
  claim result.tenths * 20 <= @ticks < result.tenths * 20 + 20 and result.stones == @stones

  Score { tenths: @ticks / (ticks_a_second / 10), stones: @stones }
}

pub data Journey {
  progress: Progress,
  world: World,
  daze: Int = 0,
  is_visit: Bool = false,
  // Whether he has left its last garden. A walk has then reached the party.
  is_over: Bool = false,
  // This counts even a stone that's made as he leaves a garden, for which there's no event.
  stones_made: Int = 0,
  attempt: Attempt = Attempt {},
}

// What he does of what the player asks, on the next tick.
pub fn Journey.heeded(self, wish: Wish) -> Wish {
  claim identical(result, wish) or (@daze > 1 and identical(result, Wish { aim: wish.aim }))

  if @daze > 1 { Wish { aim: wish.aim } } else { wish }
}

// Whether he's at the start of the garden that he has reached, with nothing in it disturbed.
spec fn Journey.is_at_outset(self) -> Bool {
  identical(@world, World(gardens.all[@progress.garden]))
    and @world.stones.queue.is_empty()
    and identical(@attempt, Attempt {})
}

pub fn Journey.new(progress: Progress) -> Journey {
  claim result.is_at_outset()

  Journey { progress, world: World(gardens.all[progress.garden]) }
}

// It begins as a restart does, with the garden's flower unpicked.
pub fn Journey.visit(garden: GardenNumber) -> Journey {
  claim result.is_at_outset() and result.daze == 110 and result.is_visit and not result.is_over
  claim result.progress.garden == garden and not result.has_flower()

  Journey { ..Journey(Progress { garden }), daze: daze_ticks, is_visit: true }
}

pub fn Journey.has_flower(self) -> Bool { @progress.flowers.has(@progress.garden) }

// Lets one tick pass, and returns what happened in it. Each group of its claims is all that it says
// of one rule.
pub fn Journey.step(edit self, wish: Wish) -> List<Event> {
  spec before = old @world
  spec next = before.after((old self).heeded(wish))
  spec tumbles = next.mishap() is not none and not next.stones.has(:basilisk)
  spec leaves = not old @is_over and next.is_through_gate() and not tumbles
  spec stays = not old @is_over and not leaves

  claim if old @is_over { identical(self, old self) and result.is_empty() }
  claim @is_visit == old @is_visit

  // Motion: it's one tick of the garden, so all that's claimed of `World.step` holds here too,
  // except that a mishap sends him back and dazes him for a while. As a statue he stays put, even
  // over water or in the gateway.
  claim if stays {
    identical(@world.garden, next.garden)
      and identical(@world.ages, next.ages)
      and identical(@world.stones, next.stones)
      and identical(@world.last_strike, next.last_strike)
      and identical(@world.him, if tumbles { Basilisk(before.garden.start) } else { next.him })
      and @progress.garden == old @progress.garden
      and not @is_over
  }

  claim if stays {
    @daze == (if tumbles { 110 } else { max(old @daze - 1, 0) })
  }

  claim if before.stones.has(:basilisk) and next.stones.has(:basilisk) {
    identical(@world.him, before.him) and @progress.garden == old @progress.garden
  }

  // The gate: it leads to the next garden, unless it's a visit's or the walk's last. This comes
  // before the claims about the gaze, which are then proved much sooner.
  claim if leaves {
    if @is_visit or old @progress.garden == gardens.all.size - 1 {
      @is_over and identical(@world, next) and @progress.garden == old @progress.garden
    } else {
      @progress.garden == old @progress.garden + 1 and @is_at_outset() and not @is_over
    }
  }

  // The gaze: every stone is counted, and each needs a press that isn't spent. Unless he's stone or
  // dazed, such a press leaves whatever he sees as stone. The page is told of a stone just when one
  // is made, unless he leaves the garden on that tick.
  spec makes_stone = not old @is_over and any subject: Subject { next.stones.is_fresh(subject) }
  spec is_pressed = wish.lowers_shades and not wish.is_spent
  spec is_alert = not old @is_over and old @daze <= 1 and not before.stones.has(:basilisk)
  claim @stones_made == old @stones_made + (if makes_stone { 1 } else { 0 })
  claim if makes_stone { is_pressed }
  claim if is_alert and is_pressed and @daze == 0 {
    if @world.gaze().target is some(subject) { @world.stones.has(subject) }
  }

  claim every subject: Subject {
    result.has(:petrified(subject)) == (stays and next.stones.is_fresh(subject))
  }

  // Crossings: an attempt is timed by the clock that makes him late, from when he can first move,
  // and has every stone counted against it. A tumble makes no difference to either. The page is
  // told of a crossing just when he goes through the gate. It's of that garden, and has that
  // attempt's time and stones.
  spec is_timed = old @attempt.ticks > 0 or old @daze <= 1
  spec ticks = old @attempt.ticks + (if is_timed { 1 } else { 0 })
  spec stones = old @attempt.stones + (if makes_stone { 1 } else { 0 })
  claim if not old @is_over { @progress.ticks == old @progress.ticks + 1 }
  claim if stays { @attempt.ticks == ticks and @attempt.stones == stones }
  claim result.any(event => event is :crossed(_)) == leaves
  claim every event in result {
    if event is :crossed(crossing) {
      crossing.garden == old @progress.garden
        and crossing.score.tenths == ticks / 20
        and crossing.score.stones == stones
        and crossing.has_flower == ((old self).has_flower() or next.is_at_flower())
    }
  }

  if @is_over { return [] }
  @progress.ticks += 1
  if @attempt.ticks > 0 or @daze <= 1 { @attempt.ticks += 1 }
  heeded = @heeded(wish)
  @daze = max(@daze - 1, 0)
  var events = @step_world(heeded)
  if @world.is_at_flower() and not @has_flower() {
    @progress.flowers.push(@progress.garden)
    events.push(:picked_flower)
  }

  if @world.stones.has(:basilisk) { return events }
  if @world.mishap() is some(mishap) {
    events.push(:tumbled(mishap, @world.him.position))
    @progress.tumbles += 1
    @world.him = Basilisk(@world.garden.start)
    @daze = daze_ticks
  } else if @world.is_through_gate() {
    crossing = Crossing {
      garden: @progress.garden,
      score: @attempt.score(),
      has_flower: @has_flower(),
    }

    @leave_garden()

    // The other events were about the garden that he has left.
    return [:crossed(crossing), :left_garden]
  }

  events
}

// The journey as it would be after one more tick.
pub fn Journey.after(self, wish: Wish) -> Journey {
  var next = copy self
  _ = next.step(wish)
  next
}

fn Journey.step_world(edit self, wish: Wish) -> List<Event> {
  claim every subject: Subject {
    result.has(:petrified(subject)) == @world.stones.is_fresh(subject)
  }

  (stones_before, was_rising) = (@world.stones.queue, @world.him.velocity.y < 0.0)
  @world.step(wish)

  var events = List<Event>()
  if @world.him.velocity.y < 0.0 and not was_rising { events.push(:sprang) }
  for stone in stones_before {
    if not @world.stones.has(stone.subject) { events.push(:woke(stone.subject)) }
  }

  if @world.stones.queue.last() is some(newest) and not stones_before.has(newest) {
    events.push(:petrified(newest.subject))
    @stones_made += 1
    @attempt.stones += 1
    match newest.subject {
      :basilisk => @progress.self_portraits += 1
      :thing(id) =>
        @progress.record(Sculpture { garden: @progress.garden, id, age: @world.ages[id] })
    }
  }

  events
}

pub fn Journey.restart_garden(edit self) {
  claim @is_at_outset() and identical(@progress, old @progress)

  @world = World(gardens.all[@progress.garden])
  @attempt = Attempt {}
  @daze = daze_ticks
}

// Goes around a garden that's too hard, which makes him later still, and returns what happened.
pub fn Journey.take_detour(edit self) -> List<Event> {
  claim @is_over or (@progress.garden == old @progress.garden + 1 and @is_at_outset())

  // He leaves the garden, but that isn't a crossing.
  claim if old @is_over { result.is_empty() } else { result == [Event.left_garden] }

  if @is_over { return [] }
  @progress.ticks += detour_seconds * ticks_a_second
  @leave_garden()
  [:left_garden]
}

fn Journey.leave_garden(edit self) {
  if @is_visit or @progress.garden == gardens.all.size - 1 {
    @is_over = true
  } else {
    @progress.garden += 1
    @restart_garden()
  }
}
