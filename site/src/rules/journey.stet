// The whole walk to the party, from one garden to the next.
import ./basilisk { Basilisk, Wish }
import ./garden { Mishap }
import ./gardens
import ./geometry { Point }
import ./progress { Progress, Sculpture }
import ./stones { Subject, ticks_a_second }
import ./world { World }

// After a mishap he stands still for a moment, or a key that's still held would run him back in.
const daze_ticks = 110

pub const detour_seconds = 60

pub type Event =
  | sprang
  | petrified(Subject)
  | woke(Subject)
  | picked_flower
  | tumbled(mishap: Mishap, spot: Point)
  | left_garden

pub data Journey { progress: Progress, world: World, daze: Int = 0, has_arrived: Bool = false }

pub fn Journey.new(progress: Progress) -> Journey {
  Journey { progress, world: World(gardens.all[progress.garden]) }
}

pub fn Journey.has_flower(self) -> Bool { @progress.flowers.has(@progress.garden) }

// Lets one tick pass, and returns what happened in it.
pub fn Journey.step(edit self, wish: Wish) -> List<Event> {
  if @has_arrived { return [] }
  @progress.ticks += 1
  @daze = max(@daze - 1, 0)
  var events = @step_world(if @daze > 0 { Wish { aim: wish.aim } } else { wish })
  if @world.is_at_flower() and not @has_flower() {
    @progress.flowers.push(@progress.garden)
    events.push(:picked_flower)
  }

  if @world.stones.has(:basilisk) { return events }
  if @world.mishap() is some(mishap) {
    events.push(:tumbled(mishap, @world.him.position))
    @progress.tumbles += 1
    @world.him = Basilisk(@world.garden.start)
    @daze = daze_ticks
  } else if @world.is_through_gate() {
    @leave_garden()

    // The other events were about the garden that he has left.
    return [:left_garden]
  }

  events
}

fn Journey.step_world(edit self, wish: Wish) -> List<Event> {
  (stones_before, was_rising) = (@world.stones.queue, @world.him.velocity.y < 0.0)
  @world.step(wish)

  var events = List<Event>()
  if @world.him.velocity.y < 0.0 and not was_rising { events.push(:sprang) }
  for stone in stones_before {
    if not @world.stones.has(stone.subject) { events.push(:woke(stone.subject)) }
  }

  if @world.stones.queue.last() is some(newest) and not stones_before.has(newest) {
    events.push(:petrified(newest.subject))
    match newest.subject {
      :basilisk => @progress.self_portraits += 1
      :thing(id) =>
        @progress.record(Sculpture { garden: @progress.garden, id, age: @world.ages[id] })
    }
  }

  events
}

pub fn Journey.restart_garden(edit self) {
  @world = World(gardens.all[@progress.garden])
  @daze = daze_ticks
}

// Goes around a garden that's too hard, which makes him later still.
pub fn Journey.take_detour(edit self) {
  if @has_arrived { return }
  @progress.ticks += detour_seconds * ticks_a_second
  @leave_garden()
}

fn Journey.leave_garden(edit self) {
  if @progress.garden == gardens.all.size - 1 {
    @has_arrived = true
  } else {
    @progress.garden += 1
    @restart_garden()
  }
}
