// The bar above the garden: where he is, what's stone, and how late he is.
import icons { Icon }
import ./game
import ./rules/gardens
import ./rules/progress { minutes_and_seconds }
import ./rules/score { stones_text, time_text }
import ./rules/stones { max_stones }
import ./sound

pub view StatusBar() {
  live number = game.journey.progress.garden
  live is_visit = game.journey.is_visit

  <header class="status-bar">
    <h1>
      <small>
        if @is_visit { "A visit to " } else { "{@number + 1} of {gardens.all.size} " }
      </small>
      {gardens.all[@number].name}
    </h1>
    <ol class="stones" aria-label="Stone just now, oldest first">
      for place in 0..max_stones { <StoneSlot place={place}/> }
    </ol>
    <div class="tally">
      if @is_visit { <VisitTally/> } else { <WalkTally/> }
      <button
        class="icon"
        aria-label="Turn the sound {if sound.is_muted { "on" } else { "off" }}"
        on.click={sound.toggle()}
      >
        <Icon name={if sound.is_muted { icons.volume_x } else { icons.volume_2 }}/>
      </button>
      <button class="icon" aria-label="Pause" on.click={game.pause()}>
        <Icon name={icons.pause}/>
      </button>
    </div>
  </header>
}

view WalkTally() {
  live flowers = game.journey.progress.flowers.size
  live lateness = minutes_and_seconds(game.journey.progress.ticks)

  <span class="flowers"><Icon name={icons.flower}/>{@flowers.with_noun("flower", "flowers")}</span>
  <span role="timer"><Icon name={icons.clock}/>"{@lateness} late"</span>
}

view VisitTally() {
  live so_far = game.journey.attempt.score()

  <span class="made"><Icon name={icons.glasses}/>{stones_text(@so_far.stones)}</span>
  <span role="timer"><Icon name={icons.timer}/>{time_text(@so_far.tenths)}</span>
}

view StoneSlot(place: Int) {
  live subject = game.journey.world.stones.queue.get(place)?.subject

  if @subject is some(subject) {
    percent = (game.journey.world.stones.share_left(subject) else 0.0) * 100.0
    <li class="taken">
      <div style.width="{percent.round()}%"></div>
      <span>{game.journey.world.name_of(subject)}</span>
    </li>
  } else {
    <li aria-label="Free"></li>
  }
}
