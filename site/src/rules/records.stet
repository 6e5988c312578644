// The best that he has done in each garden, and which of them are open.
import json { Json }
import ./gardens
import ./journey { Crossing }
import ./progress { GardenNumber }
import ./score { Score }

// The three records that a garden keeps.
pub table Feat | title: Str | record_title: Str | prize: Str {
  time         | "Time"     | "Best time"       | "the time"
  stones       | "Stones"   | "Fewest stones"   | "the stones"
  flower       | "Flower"   | "Flower"          | "the flower"
}

// What he has done toward one of the feats, in a crossing or at his best.
pub type Mark = time(tenths: Size) | stones(count: Size) | flower

pub fn Mark.earns_rosette(self, par: Score) -> Bool {
  match self {
    :time(tenths) => tenths <= par.tenths
    :stones(count) => count <= par.stones
    :flower => true
  }
}

// This is none for a flower that he missed.
pub fn Feat.mark_in(self, crossing: Crossing) -> Mark? {
  match self {
    :time => :time(crossing.score.tenths)
    :stones => :stones(crossing.score.stones)
    :flower => if crossing.has_flower { :flower } else { none }
  }
}

// Each may have come from a different crossing.
pub data Best { tenths: Size? = none, stones: Size? = none, has_flower: Bool = false }
pub Best is Json

// This is none until the record has been set.
pub fn Best.mark(self, feat: Feat) -> Mark? {
  match feat {
    :time => :time(try @tenths)
    :stones => :stones(try @stones)
    :flower => if @has_flower { :flower } else { none }
  }
}

pub fn Best.has_rosette(self, feat: Feat, par: Score) -> Bool {
  @mark(feat) is some(mark) and mark.earns_rosette(par)
}

pub const all_rosettes = gardens.all.size * Feat.all.size

// Only this file can change them. Gardens open in order, so `furthest` says which are open.
pub type Records { pub readonly furthest: GardenNumber = 0, bests: Map<GardenNumber, Best> = Map() }

pub Records is Json

pub fn Records.new() -> Records { Records {} }
pub fn Records.is_open(self, garden: GardenNumber) -> Bool { garden <= @furthest }
pub fn Records.best(self, garden: GardenNumber) -> Best { @bests.get(garden) else Best {} }

pub fn Records.rosettes(self) -> Int {
  var count = 0
  for number, garden in gardens.all {
    count += Feat.all.count(feat => @best(number).has_rosette(feat, garden.par))
  }

  count
}

// No record has got worse, and no garden has shut.
pub spec fn Records.are_as_good_as(self, before: Records) -> Bool {
  every garden: GardenNumber {
    (now, was) = (@best(garden), before.best(garden))
    (not before.is_open(garden) or @is_open(garden))
      and (not was.has_flower or now.has_flower)
      and (if was.tenths is some(tenths) { now.tenths is some(it) and it <= tenths })
      and (if was.stones is some(stones) { now.stones is some(it) and it <= stones })
  }
}

// Takes note of a crossing, and returns the records that it has beaten.
pub fn Records.enter(edit self, crossing: Crossing) -> List<Feat> {
  spec was = (old self).best(crossing.garden)
  spec score = crossing.score
  claim @are_as_good_as(old self)

  // A tie beats nothing.
  claim result.has(:time) == not (was.tenths is some(tenths) and tenths <= score.tenths)
  claim result.has(:stones) == not (was.stones is some(stones) and stones <= score.stones)
  claim result.has(:flower) == (crossing.has_flower and not was.has_flower)

  // It replaces just the records that it has beaten, and only in its own garden.
  claim @best(crossing.garden) == Best {
    tenths: if result.has(:time) { score.tenths } else { was.tenths },
    stones: if result.has(:stones) { score.stones } else { was.stones },
    has_flower: result.has(:flower) or was.has_flower,
  }

  claim every garden: GardenNumber {
    (garden == crossing.garden or @best(garden) == (old self).best(garden))
      and @is_open(garden) == ((old self).is_open(garden) or garden <= crossing.garden + 1)
  }

  var best = @best(crossing.garden), beaten = List<Feat>()
  if beats(crossing.score.tenths, best.tenths) {
    best.tenths = crossing.score.tenths
    beaten.push(:time)
  }

  if beats(crossing.score.stones, best.stones) {
    best.stones = crossing.score.stones
    beaten.push(:stones)
  }

  if crossing.has_flower and not best.has_flower {
    best.has_flower = true
    beaten.push(:flower)
  }

  @bests[crossing.garden] = best
  @furthest = max(@furthest, min(crossing.garden + 1, gardens.all.size - 1))
  beaten
}

fn beats(amount: Size, record: Size?) -> Bool { amount < (record else return true) }

// Takes note of how far a walk has got, and of any flowers that it picked before records were kept.
pub fn Records.credit(edit self, reached: GardenNumber, flowers: [GardenNumber]) {
  claim @are_as_good_as(old self)

  // This gives no time and no count of stones.
  claim every garden: GardenNumber {
    was = (old self).best(garden)
    @best(garden) == Best { ..was, has_flower: was.has_flower or flowers.has(garden) }
      and @is_open(garden) == ((old self).is_open(garden) or garden <= reached)
  }

  @furthest = max(@furthest, reached)
  for garden in flowers { @bests[garden] = Best { ..@best(garden), has_flower: true } }
}
