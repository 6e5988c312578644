// A polite basilisk is late for a party, and his glance turns things to stone for a little while.
import ./arrival { Arrival }
import ./controls
import ./game
import ./garden_map { GardenMap }
import ./keyboard
import ./menus { PauseMenu, TitleCard }
import ./news
import ./rules/play
import ./rules/presses { Presses }
import ./rules/world { World }
import ./save_notice { SaveNotice }
import ./stage { Stage }
import ./status { StatusBar }
import ./touch_pad { TouchPad }
import ./visit_card { VisitCard }

// No handler or task can go around `play.tick`, so its claims cover every tick that's played.
claim never uses World.step except [play.tick, game.idle]
claim never uses Presses.tick except [play.tick]
claim never uses Presses.count_stone except [play.tick]

view Page() {
  <main
    class="light"
    on.keydown={if game.phase == :playing { keyboard.press_key(event) }}
    on.keyup={controls.release(event.code)}
  >
    match game.phase {
      :title => <div class="title-screen"><Stage/><TitleCard/></div>
      :playing | :paused | :visited(_, _) => {
        <SaveNotice/>
        <StatusBar/>
        <Stage/>
        <Hint/>
        <TouchPad/>
      }
      :arrived(progress) => <Arrival progress={progress}/>
      :map => <GardenMap/>
    }
    if game.phase == :paused { <PauseMenu/> }
    if game.phase is :visited(crossing, beaten) { <VisitCard crossing={crossing} beaten={beaten}/> }
  </main>
}

// News of a record lies over the hint, so that the garden is neither covered nor moved.
view Hint() {
  <p class="hint" role="status">
    <span>{game.journey.world.garden.hint}</span>
    if news.latest is some(headline) and not game.journey.is_visit {
      <strong class="news">{headline}</strong>
    }
  </p>
}
