// What he has to show for a journey so far.
import json { Json }
import ./gardens
import ./stones { ticks_a_second }
import ./things { Kind, Pose }

pub type GardenNumber = Int where 0 <= it < gardens.all.size

// One of a garden's things, and the age at which he last turned it to stone.
pub data Sculpture { garden: GardenNumber, id: Int, age: Size }
pub Sculpture is Json

pub data Progress {
  garden: GardenNumber = 0,
  ticks: Size = 0,
  // The gardens whose flowers he has picked.
  flowers: List<GardenNumber> = [],
  sculptures: List<Sculpture> = [],
  self_portraits: Size = 0,
  tumbles: Size = 0,
}

pub Progress is Json

// A thing that's turned to stone again is still one sculpture, in its latest pose.
pub fn Progress.record(edit self, sculpture: Sculpture) {
  @sculptures.retain(other => other.garden != sculpture.garden or other.id != sculpture.id)
  @sculptures.push(sculpture)
}

// A sculpture is left out if a later version of its garden no longer has the thing.
pub fn Progress.poses(self) -> List<Pose> {
  @sculptures.filter_map(made => gardens.all[made.garden].things.get(made.id)?.pose(made.age))
}

// However often he catches his own reflection, that's one sculpture.
pub fn Progress.sculpture_count(self) -> Int { @poses().size + min(@self_portraits, 1) }

// How many sculptures there are of each kind, such as "2 leaves".
pub fn Progress.catalog(self) -> List<Text> {
  poses = @poses()
  var entries = List<Text>()
  for kind in Kind.all {
    count = poses.count(pose => pose.kind == kind)
    if count > 0 { entries.push(count.with_noun(kind.one, kind.many)) }
  }

  if @self_portraits > 0 { entries.push("a self-portrait") }
  entries
}

pub fn minutes_and_seconds(ticks: Int) -> Text {
  seconds = ticks / ticks_a_second
  "{seconds / 60}:{(seconds % 60).zero_pad(2)}"
}

expect minutes_and_seconds(13_199) == "1:05"
