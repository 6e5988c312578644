// Joins the player's presses to the ticks of a journey.
import ./aim
import ./basilisk { Stride, Wish }
import ./geometry { Point }
import ./journey { Event, Journey }
import ./presses { Presses }
import ./world

// All that the player is doing during a tick, apart from lowering his shades.
pub data Moves { stride: Stride = :still, springs: Bool = false, pointer: Point = Point {} }

spec fn stones_counted(presses: Presses) -> Int { presses.current.sum(press => press.stones) }

fn wish_for(journey: Journey, presses: Presses, moves: Moves) -> Wish {
  spec plain = Wish { stride: moves.stride, springs: moves.springs, aim: moves.pointer }
  claim result.stride == moves.stride and result.springs == moves.springs
  claim result.lowers_shades == presses.lower_shades() and result.is_spent == presses.are_spent()

  // The help's limits hold of the glance that he really gives, once everything has moved.
  claim if journey.world.after(journey.heeded(result)) returns next {
    aim.is_slight_turn(next.him.eye(), moves.pointer, result.aim)
      and (identical(result.aim, moves.pointer)
        or (aim.seen_at(next, moves.pointer) is none
          and aim.seen_at(next, result.aim) is some(:thing(_))))
  } by {
    world.looking_moves_nothing(journey.world, journey.heeded(plain), journey.heeded(result))
  }

  // He glances once everything has moved, so that's the garden in which to help him aim.
  unhelped = Wish { stride: moves.stride, springs: moves.springs, aim: moves.pointer }
  Wish {
    ..unhelped,
    aim: aim.steadied(journey.world.after(journey.heeded(unhelped)), moves.pointer),
    lowers_shades: presses.lower_shades(),
    is_spent: presses.are_spent(),
  }
}

// Lets one tick pass, and returns what happened in it. `now` is the time of its frame.
pub fn tick(edit journey: Journey, edit presses: Presses, moves: Moves, now: F64) -> List<Event> {
  spec timed = (old presses).after(now)
  spec before = old journey
  claim identical(journey, before.after(wish_for(before, timed, moves)))

  // It takes a press that isn't spent to make a stone, and every stone is counted against one.
  claim if journey.stones_made == before.stones_made {
    identical(presses, timed)
  } else {
    journey.stones_made == before.stones_made + 1
      and not timed.are_spent()
      and (result.has(:petrified(:basilisk))
        or stones_counted(presses) == stones_counted(timed) + 1)
  }

  // Counting a stone changes nothing else about the presses.
  claim if not result.has(:petrified(:basilisk)) {
    presses.current.size == timed.current.size and every i, press in presses.current {
      was = timed.current[i]
      identical(
        (press.holder, press.began, press.held_for, press.ticks),
        (was.holder, was.began, was.held_for, was.ticks),
      ) and press.stones >= was.stones
    }
  }

  // Once he has caught himself, it takes a new press to lower his shades.
  claim if result.has(:petrified(:basilisk)) { not presses.lower_shades() }

  // A press that has been held for a quarter of a second sweeps: whatever he sees is stone.
  spec is_alert = not before.is_over and before.daze <= 1 and not before.world.stones.has(:basilisk)
  claim every press in (old presses).current {
    if press.holder is not none and now - press.began >= 250.0 and is_alert and journey.daze == 0 {
      if journey.world.gaze().target is some(subject) { journey.world.stones.has(subject) }
    }
  }

  presses.tick(now)
  made_before = journey.stones_made
  events = journey.step(wish_for(journey, presses, moves))
  if journey.stones_made > made_before { presses.count_stone() }

  // Otherwise he'd wake, still staring at himself, and turn straight back to stone.
  if events.has(:petrified(:basilisk)) { presses = Presses() }
  events
}

// How many stones one press makes, from any point in a journey. Each tick has the time of its
// frame. Nothing calls this but tests. It's here for its claim, which is about a whole press.
pub fn stones_of_one_press(
  take journey: Journey,
  began: F64,
  while_held: [(Moves, F64)],
  afterward: [(Moves, F64)],
) -> Int {
  spec is_short = every frame in while_held { frame.1 - began < 250.0 }
  claim if is_short { result <= 1 }

  var presses = Presses()
  made_before = journey.stones_made
  presses.hold("pointer", began)
  for (moves, now) in while_held {
    invariant every press in presses.current { press.holder == "pointer" }
    invariant if is_short {
      is_one_short_press(presses, began, journey.stones_made - made_before)
    }

    // This frame finds it still short, however the tick goes.
    prove if is_short {
      is_one_short_press(presses.after(now), began, journey.stones_made - made_before)
    }

    _ = tick(edit journey, edit presses, moves, now)
  }

  presses.release("pointer")
  for (moves, now) in afterward {
    invariant if is_short {
      is_one_short_press(presses, began, journey.stones_made - made_before)
    }

    invariant every press in presses.current { press.holder is none }

    _ = tick(edit journey, edit presses, moves, now)
  }

  journey.stones_made - made_before
}

spec fn is_one_short_press(presses: Presses, began: F64, stones: Int) -> Bool {
  stones <= 1 and presses.current.size <= 1 and every press in presses.current {
    identical(press.began, began) and press.held_for < 250.0 and press.stones == stones
  }
}
