// One garden as it's being played.
import ./basilisk { Basilisk, Wish }
import ./garden { Garden, Mishap }
import ./gaze { Gaze, Obstacle }
import ./geometry { Point, Rect }
import ./stones { Stones, Subject }
import ./things { Pose }

// Only `step` changes the things and the stones, so its claims cover whatever happens to them.
pub type World {
  pub readonly garden: Garden,
  pub him: Basilisk,
  // How many ticks each of the garden's things has been awake for.
  pub readonly ages: List<Int>,
  pub readonly stones: Stones = Stones(),
  // The latest glance that made a stone, as it was at that moment.
  pub readonly last_strike: Gaze? = none,
}
  claim @ages.size == @garden.things.size
  claim if @stones.queue.last() is some(newest) { @last_strike?.target == newest.subject }
  // A statue makes no stones, so he's the newest for as long as he's one.
  claim every place in 0..@stones.queue.size - 1 { @stones.queue[place].subject != :basilisk }
  // A gnome's time as stone runs out after ten seconds, and no sooner.
  claim every stone in @stones.queue {
    if is_gnome(@garden, stone.subject) { stone.wakes_at == stone.made_at + 2000 }
  }
  // A garden that has no gnome keeps nothing as stone for more than six.
  claim if not @garden.things.any(thing => thing.kind == :gnome) {
    every stone in @stones.queue { stone.wakes_at == stone.made_at + 1200 }
  }

spec fn is_gnome(garden: Garden, subject: Subject) -> Bool {
  subject is :thing(id) and garden.things.get(id)?.kind == things.Kind.gnome
}

pub fn World.new(garden: Garden) -> World {
  claim identical(result.garden, garden) and result.stones.queue.is_empty()

  World { garden, him: Basilisk(garden.start), ages: List.filled(garden.things.size, 0) }
}

// Where he's looking. It's the same with his shades up, when it does no harm.
pub fn World.gaze(self) -> Gaze {
  claim identical(result, gaze.follow(@him.sight(), @garden.scene(@ages, @him)))

  // It passes through nothing that's in the garden, and so never through a hedge or a wall.
  claim every leg in result.legs {
    every obstacle: Obstacle {
      if @garden.contains(obstacle, @ages, @him) { not gaze.cuts_short(obstacle, leg) }
    }
  }

  claim every leg in result.legs {
    every wall in @garden.walls {
      not (leg.ray.distance_to(:block(wall.bounds)) is some(distance)
        and distance < (leg.hit?.distance else F64.infinity()))
    }
  }

  // It stops or turns only at something that's in the garden.
  claim every leg in result.legs {
    if leg.hit is some(hit) {
      @garden.contains(hit.obstacle, @ages, @him)
        and leg.ray.distance_to(hit.obstacle.shape) == hit.distance
    }
  }

  @garden.gaze_of(@him, @ages)
}

// The gaze that's drawn blazing, if any.
pub fn World.blaze(self) -> Gaze? {
  // It never ends on anything that's awake.
  claim if result is some(shown) and shown.target is some(subject) { @stones.has(subject) }

  // A statue always shows the glance that caught him.
  claim if @stones.has(:basilisk) {
    identical(result, @last_strike) and result?.target == Subject.basilisk
  }

  // Otherwise it's his gaze, while his shades are down. If that ends on something that's awake,
  // it's the glance that made the newest stone, and there's no blaze only if there's no stone.
  claim if not @stones.has(:basilisk) {
    if not @him.are_shades_down {
      result is none
    } else if not (@gaze().target is some(subject) and not @stones.has(subject)) {
      identical(result, some(@gaze()))
    } else if @stones.queue.last() is some(newest) {
      identical(result, @last_strike) and result?.target == newest.subject
    } else {
      result is none
    }
  }

  if @stones.has(:basilisk) { return @last_strike }
  if not @him.are_shades_down { return none }
  current = @gaze()
  subject = current.target else return current
  if @stones.has(subject) { return current }

  // A spent press leaves what he now sees awake, so the blaze stays on the stone that it made.
  if @stones.queue.is_empty() { none } else { @last_strike }
}

pub fn World.pose(self, id: Int) -> Pose { @garden.things[id].pose(@ages[id]) }
pub fn World.mishap(self) -> Mishap? { @garden.mishap_at(@him.position) }
pub fn World.is_gate_open(self) -> Bool { @garden.is_gate_open(@stones) }

pub fn World.is_through_gate(self) -> Bool {
  // He never gets past a gnome that's awake.
  claim every id, thing in @garden.things {
    if result and thing.kind == :gnome { @stones.has(:thing(id)) }
  }

  @is_gate_open() and not @stones.has(:basilisk) and @garden.gateway().overlaps(@him.bounds())
}

pub fn World.is_at_flower(self) -> Bool {
  Rect.around(@garden.flower, 40, 48).overlaps(@him.bounds())
}

pub fn World.bounds_of(self, subject: Subject) -> Rect {
  match subject {
    :basilisk => @him.bounds()
    :thing(id) => @garden.things[id].bounds(@ages[id])
  }
}

pub fn World.name_of(self, subject: Subject) -> Text {
  match subject {
    :basilisk => "himself"
    :thing(id) => @garden.things[id].kind.one
  }
}

// Lets one tick pass. Each group of its claims is all that it says of one rule.
pub fn World.step(edit self, wish: Wish) {
  spec before = old @stones
  spec was_statue = before.has(:basilisk)
  spec may_petrify = wish.lowers_shades and not wish.is_spent and not was_statue

  claim identical(@garden, old @garden) and @ages.size == old @ages.size

  // Motion: a stone thing keeps its place in its motion, and any other goes on by exactly one tick.
  // While he's stone, he keeps his place and his speed, whatever the player presses. Otherwise he
  // carries on from just how he was, with the stones to stand on and no other things. He then looks
  // where he's told to, and his shades are as he's told.
  claim every id in 0..@ages.size {
    @ages[id] == (old @ages)[id] + (if before.has(:thing(id)) { 0 } else { 1 })
  }

  claim if was_statue { identical(@him, old @him) }
  claim if not was_statue {
    identical(@him, (old @him).after(wish, @garden.terrain(@ages, before)))
  }

  claim if not was_statue {
    identical(@him.look, (wish.aim - @him.eye()).unit())
      and @him.are_shades_down == wish.lowers_shades
  }

  // The gaze: a tick makes one stone at most, which is the newest and has all of its time ahead of
  // it. That goes too for one that wakes as he looks at it. It's of what the gaze ends on, and
  // takes a press that isn't spent. Such a press always leaves what he sees as stone.
  claim every stone in @stones.queue { before.queue.has(stone) or @stones.is_fresh(stone.subject) }
  claim every subject: Subject {
    if @stones.is_fresh(subject) { may_petrify and @gaze().target == subject }
  }

  claim if may_petrify and @gaze().target is some(subject) { @stones.has(subject) }

  // Waking: unless it's a gnome, whose time is claimed of the type, a new stone has six seconds, or
  // until the tick after the one before it is due. A stone wakes early only if it's the oldest of
  // three, and a fourth thing has become stone.
  claim @stones.now == before.now + 1
  claim every place, stone in @stones.queue {
    if stone.made_at == @stones.now and not is_gnome(@garden, stone.subject) {
      turn = if place == 0 { @stones.now } else { @stones.queue[place - 1].wakes_at + 1 }
      stone.wakes_at == max(@stones.now + 1200, turn)
    }
  }

  claim every place, stone in before.queue {
    makes_room = place == 0 and before.queue.size == 3 and @stones.queue.size == 3
    @stones.queue.has(stone)
      or stone.wakes_at == @stones.now
      or (makes_room and not before.has(@stones.queue[2].subject))
  }

  // The blaze: a press that may make a stone always blazes along his gaze, whatever that falls on.
  // The glance that's kept is replaced only by one that makes a stone, and one that catches him
  // stays just as it was.
  claim if may_petrify { identical(@blaze(), some(@gaze())) }
  claim if any subject: Subject { @stones.is_fresh(subject) } {
    identical(@last_strike, some(@gaze()))
  } else {
    identical(@last_strike, old @last_strike)
  }

  claim if was_statue and @stones.has(:basilisk) { identical(@blaze(), old @blaze()) }

  is_awake = not @stones.has(:basilisk)
  @ages = aged(@ages, @stones)
  if is_awake { @him.step(wish, @garden.terrain(@ages, @stones)) }
  @stones.tick()
  if is_awake and wish.lowers_shades and not wish.is_spent {
    glance = @gaze()
    subject = glance.target else return
    if @stones.has(subject) { return }
    @stones.petrify(subject, ticks: @garden.ticks_as_stone(subject))
    @last_strike = glance
  }
}

// The world as it would be after one more tick.
pub fn World.after(self, wish: Wish) -> World {
  var next = copy self
  next.step(wish)
  next
}

fn aged(ages: [Int], stones: Stones) -> List<Int> {
  List.filled_by(ages.size, id => if stones.has(:thing(id)) { ages[id] } else { ages[id] + 1 })
}

// Where he looks, and whether his shades are down, have no effect on where anything goes in that
// tick. So a gaze can be worked out ahead of it.
pub proof fn looking_moves_nothing(world: World, one: Wish, other: Wish) {
  require one.stride == other.stride and one.springs == other.springs

  claim if world.after(one) returns first and world.after(other) returns second {
    identical(first.ages, second.ages)
      and identical(first.him.position, second.him.position)
      and identical(first.him.tail, second.him.tail)
  }
}
