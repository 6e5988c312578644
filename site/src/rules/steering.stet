// The keys and the fingers that are holding a direction.
import ./basilisk { Stride }

// `holder` names the key or the finger.
pub data Hold { holder: Text, stride: Stride }

// The latest is last.
pub type Steering { pub readonly holds: List<Hold> = [] }

pub fn Steering.new() -> Steering { Steering {} }

// The direction that this key or finger holds, if it's steering him.
pub fn Steering.held_by(self, holder: Str) -> Stride? {
  claim match result {
    some(stride) => any hold in @holds { hold.holder == holder and hold.stride == stride }
    none => every hold in @holds { hold.holder != holder }
  }

  @holds.last_where(hold => hold.holder == holder)?.stride
}

// If both directions are held, the later one wins.
pub fn Steering.stride(self) -> Stride { @holds.last()?.stride else :still }

pub fn Steering.hold(edit self, holder: Str, stride: Stride) {
  claim @stride() == stride
  claim @holds == (old @holds).filter(hold => hold.holder != holder) + [Hold { holder, stride }]

  @release(holder)
  @holds.push(Hold { holder, stride })
}

// Call this whenever a finger moves, with the arrow that it's over, if any.
pub fn Steering.slide(edit self, finger: Str, over: Stride?) {
  spec was = old @held_by(finger)

  // A finger that's steering holds the arrow that it was last over, and no other begins to steer.
  claim @held_by(finger) == was.map(arrow => over else arrow)

  // Only a change of arrow counts as a later hold, and it leaves the others as they were.
  claim if @held_by(finger) == was {
    identical(self, old self)
  } else {
    @stride() == over
      and @holds[..@holds.size - 1] == (old @holds).filter(hold => hold.holder != finger)
  }

  held = @held_by(finger) else return
  if over is some(arrow) and arrow != held { @hold(finger, arrow) }
}

pub fn Steering.release(edit self, holder: Str) {
  claim @held_by(holder) is none
  claim @holds == (old @holds).filter(hold => hold.holder != holder)

  // He never runs on once the last key or finger is up.
  claim if (old @holds).all(hold => hold.holder == holder) { @stride() == :still }

  @holds.retain(hold => hold.holder != holder)
}
