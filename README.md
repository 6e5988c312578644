# The Basilisk's New Sunglasses

A polite basilisk is late for a party, and his glance turns things to stone for a little while. Take him through eight gardens by turning leaves, butterflies, fountains and koi into stepping stones. Ponds, urns and looking glasses bounce his gaze around corners, or straight back at him. He arrives with a picture of every sculpture that he made, which you can save. A map lets him visit any garden that he has reached, to beat its records.

It's a web page that draws on a 2D canvas, written in Stet. Stet's pages are experimental, and this one has been tried only in Chromium.

    stet run --watch    # serves it, and prints the address
    stet test           # needs Node 22.15 or later, and Chromium
    stet test --scripts # also runs test/real_browser.py, which needs Python 3
    stet prove
    stet release        # writes the site to site/dist

## Playing

| To | Use |
|-|-|
| slither | A and D, or ← and → |
| spring | Space, W or ↑ |
| aim his head | the pointer |
| lower his shades | a click, S or ↓, which you can hold to sweep his gaze about |
| pause, restart the garden, or turn off the sound | Esc, R and M |
| choose a garden on the map, or go back | the arrows or Tab, then Enter, or Esc |

A dotted line shows where he's looking. It's gold when it ends on something that can be stone, and red when that's him. If a garden is too hard, the pause menu lets him go around it, a minute later.

On a touch screen, arrow buttons move him. A thumb that comes down on ← or → can slide between the two, and keeps him going if it drifts off both. It never springs, aims or glances. A finger that comes down on the garden only aims, wherever it slides, and he glances at the spot where it's lifted. If both directions are held, the later one wins.

In the pause menu, R restarts the garden, and M turns the sound on or off and leaves the game paused. A key, a finger or a mouse button that's already down when the menu opens does nothing there.

These must always hold:
- A finger that's steering him holds the arrow, ← or →, that it was last over, and none once it's lifted.
- A pause ends only by a press that began after it did.

## How long stone lasts

A gnome stays stone for ten seconds of play, on walks and visits alike, and anything else for six. Looking at a stone adds nothing. Any stone, a gnome included, is cut short by a restart, by leaving the garden, or by a fourth stone when it's the oldest of three.

The oldest still wakes first. So if a stone's six seconds would end before an older stone is due, it lasts until just after that one. That happens to whatever is caught in the four seconds after a gnome, the basilisk included. A stone's time is settled when it's made, and stays the same if the gnome is then cut short.

Each stone's ring, and its slot in the status bar, start full and run down evenly until it wakes. For its last 1.32 seconds the ring is red, and a thing trembles.

These must always hold:
- A gnome's time as stone runs out after ten seconds of play, and no sooner.
- The basilisk never gets through a gate while a gnome is awake.

## The map, visits and records

**The map.** The title card, the pause menu and the party each offer it, and it leads back to them. It shows each garden with its records and pars. The first garden is always open. Another opens for good once a walk reaches it, even by going around, or he crosses the one before it. The rest can't be chosen.

**Visits.** Choosing a garden starts a visit: that garden alone, as after a restart, by all the usual rules, with its flower there on every try. The status bar shows this try's time and stones, and he can't go around. The gate brings up a card with the time, stones, flower and any records beaten, which offers the same garden, the next if there is one, and the map. A walk that's under way waits meanwhile, and the map leads back to it, paused, exactly as it was left.

**Crossings.** A crossing runs from entering or restarting a garden to its gate, on a walk or a visit. A tumble doesn't begin a new one, and going around isn't one. Its time runs on the clock that makes him late, from when he can first move. Times are rounded down to tenths of a second, and compared as shown. Its stones are all that he made, counting himself and repeats.

**Records.** Each garden keeps its best time, its fewest stones, and whether he has ever left by its gate with its flower. Each may come from a different crossing, and a tie beats nothing. On a walk, a new record is announced briefly. A record at or under par earns a rosette, and so does the flower, which makes 24 in all.

| Garden | 1 | 2 | 3 | 4 | 5 | 6 | 7 | 8 |
|-|-|-|-|-|-|-|-|-|
| Par in seconds | 5.5 | 6.0 | 8.5 | 5.5 | 7.0 | 7.5 | 6.0 | 8.0 |
| Par in stones | 2 | 3 | 3 | 3 | 2 | 3 | 3 | 4 |

A test meets both pars of each garden in the page, by the keys and the pointer, with a second or more to spare. Its routes are in site/src/rules/routes.tests. Each time par is too quick for the tests' other robot, which pauses after every glance and fetches the flower. Nobody has tried the pars by hand.

Records and open gardens outlast reloads, new walks and play in other tabs. A save from before the map keeps all that it has, opens the gardens that it reached (all eight if he ever arrived), and earns its flowers' rosettes.

These must always hold:
- A visit never changes a walk, whether waiting or saved, nor the picture or the best time to the party.
- A time or stones record comes only from a real crossing of that garden. No record ever gets worse, and no garden shuts again.

## When saving fails

If the browser's storage is full or blocked, the game goes on without saving, and a line says so until what it's about has been saved. It's above the status bar in play, and within each other screen, menu and card. It covers neither the garden nor the hint, so there's nothing to dismiss.

**A browser that's killed can lose its last minute of saves,** with no notice. Closing it normally loses nothing.

This must always hold:
- The notice that the game can't be saved never covers a button.

## The rules, and what's proved

The game moves in *ticks*, 200 to a second of play, and the proofs are about what any one tick does, unless they say otherwise. The compiler checks that the page has no other way to play a tick, except behind the title card, where it's proved that his shades stay up.

All the rules share these gaps:
- Passing on the player's input is only tested. That's the keys, the pointer and the buttons, such as Restart, and the times of presses and releases.
- Keeping time is only tested: that 200 ticks take a real second, or a third of one while he's stone, and that none pass during a pause.
- Whatever is drawn is only tested, such as the beam, the rings, the slots and the trembling.
- It isn't proved that the game never panics or hangs, and the proofs say nothing of a tick that does. Those about the page's own code rest on Stet's experimental model of pages.

**The gaze follows visible reflections, and affects only the first thing it meets that isn't a mirror.**
- Proved: the gaze can meet the garden's walls, hedges, banks, brambles and mirrors, any thing that's on the screen, and his body and tail, and nothing else. Each straight stretch stops at the nearest of those, other than the one that it set out from. It turns only at a mirror.
- Proved: only what the gaze ends on turns to stone, and only when the player lowers his shades. It then always does, unless he's stone, or dazed by a tumble or a fresh start, or the press is spent (see below).
- Only tested: the geometry. That's where the gaze sets out from and which way, how far off a shape is, the angle of a reflection, and the shapes themselves. No test compares those shapes with the drawings.

**No more than three things are stone at once, and the oldest wakes first.**
- Proved: all of that. A tick makes one stone at most, and the time that it's given never changes. It wakes early only if it's the oldest of three and a fourth is made. A new or restarted garden has no stones.

**A gnome's time as stone runs out after ten seconds of play, and no sooner.**
- Proved: a gnome gets exactly ten seconds, unless he's cut short as above.
- Proved: anything else, the basilisk included, gets six seconds, or until just after the stone before it is due, if that's later. That's never more than ten, and always six in a garden with no gnome.

**The basilisk never gets through a gate while a gnome is awake.**
- Proved: all of that.
- Only tested: that an open gate does let him through.

**Everything resumes with the motion it had before.** A thing's place and speed depend only on how long it has been awake.
- Proved: that time stands still while it's stone, and runs on while it's awake. While the basilisk is stone, he keeps his place and his speed, and can't tumble or leave by the gate.
- Only tested: the paths themselves, and how he moves once he's awake.

**A press shorter than a quarter of a second makes one stone at most.** Once a click, S or ↓ has made a stone, it's *spent*, and makes no other, himself included. But if it's still held a quarter of a second after it began, it *sweeps*, and turns whatever he sees to stone. A lifted finger makes one stone at most. Each new press counts afresh, however soon it comes.
- Proved, over any number of ticks: one short press, with no other beside it, makes one stone at most. It's short if no frame finds it still held after a quarter of a second, and it's held until the browser reports its release.
- Proved: when presses overlap, each stone is counted against one that isn't spent, and no short one is counted twice. Catching himself ends them all.
- Proved: a new press is never spent, and a long one does sweep, unless he's stone or dazed.

**A blazing beam is never drawn ending on a thing that's awake.** The beam blazes while his shades are down. When he catches his reflection, the glance that caught him lingers: red, from his eye by each mirror and back, and unchanged until it fades. Things that pass through it are left alone.
- Proved: the beam that's chosen to blaze never ends on anything awake, him included. While he's stone, it's the glance that caught him.
- Proved: otherwise it's his gaze. If that ends on something awake, it's the glance that made the newest stone, or there's no blaze if nothing is stone. With no blaze, the dotted line is his gaze.

**The help with aiming turns his head by at most 1.4°, and only from nothing to a thing.** So it never saves him from his reflection, or shows it to him.
- Proved: both. The 1.4° leaves out a pointer that's within one unit of his eye, or dozens of screens away.
- Only tested: that it does help.

**A visit never changes a walk, whether waiting or saved, nor the picture or the best time to the party.**
- Proved: beginning, playing, restarting or ending a visit leaves the waiting walk exactly as it was, and going around does nothing during one. The two functions that save the walk, the picture and the best time are never called during a visit.
- Only tested: that nothing else, such as saving a record, writes over those three.
- Only tested: the screens. A visit ends at its card and not at the party, nothing offers a new walk during one, and the map leads back to the walk, paused.

**A time or stones record comes only from a real crossing of that garden. No record ever gets worse, and no garden shuts again.**
- Proved: a crossing is reported just when the game finds him through the gate. It has that garden, his time since he could first move, rounded down, and every stone since he entered or restarted it. The compiler checks that no other file can make one up.
- Proved: a crossing replaces just the records that it beats, in its own garden, and opens the next garden. A saved walk can only open gardens and earn flowers. Neither makes a record worse or shuts a garden.
- Only tested: finding that he's at the gate, and so that a crossing is a real one.
- Only tested: handing each crossing to the records, saving them, other tabs, reading an earlier save, the rosettes, and that a shut garden can't be chosen. If two tabs save records within a few milliseconds, one's may be lost.

**A finger that's steering him holds the arrow that it was last over, and none once it's lifted.**
- Proved: a steering finger that moves onto an arrow holds that one, and otherwise keeps the one that it had. Sliding never makes another finger steer. A change of arrow makes it the latest hold, which wins. Lifting a finger ends its hold and no other.
- Only tested: hearing each finger land, move and lift, and finding which arrow it's over.

**A pause ends only by a press that began after it did.**
- Only tested: with keys, a finger and the mouse in the menu, and with keys on the map that it leads to. It relies on the browser to say which of a key's presses are repeats.

**The notice that the game can't be saved never covers a button.**
- Only tested: on every screen, in twelve sizes of window.

It's also proved that he's given a thing to stand on just while it's stone, and that a key that moves him or his shades is never taken as a command, in play or in the pause menu. Everything else is only tested: running and landing, flowers, the picture and saving. A robot in the tests crosses each garden and picks its flower, which shows that it can be done but not how hard it is. No test listens to the sounds. None of these rules is left to a check at run time.

## Where the brief and the tickets were silent

- If he catches his reflection, he's one of the three stones, for the same six seconds, or longer if he has to wait for a gnome. The game runs at three times its speed until he wakes, and it then takes a new press to lower his shades.
- A stone blocks the gaze. Staring at it doesn't make it last longer, but one that he's still staring at when it wakes turns to stone again, as the newest, unless the press is spent.
- A press keeps his shades down for at least 0.12 seconds of play, spent or not. If a spent gaze falls on something that's awake, the blaze goes to the newest stone instead. It's drawn from wherever his eye now is, so if he's moving, its first stretch may not be a true line of sight, and may cross a wall.
- The quarter of a second is real time, even while the game runs fast. Presses that overlap may each make a stone, and a stone counts against the newest one that isn't spent.
- Banks, hedges, walls and brambles stop the gaze. It passes in front of flowers, gates, ropes and trimmings. Only an urn's round belly reflects, and a thing is met at the edge of the box around it.
- He can slither through an urn. While his eye is inside one, his gaze leaves it unreflected, though it bounces off that urn if it comes back. In the Urn Orchard that's while he stands between x = 964 and 1056.
- A reflection catches him by the box around his head and body, which his crown and snout stick out of, or by his tail, even where that dips into the pond that he's looking at.
- The gaze fades at its twelfth mirror, and doesn't reach a thing that's wholly off the screen.
- If he'd only just miss a thing, he turns his head a little to see it.
- A stone holds him only from above, so he can spring up through one.
- A gnome holds the gate shut for as long as he's awake. Water and brambles send the basilisk back to the start of the garden, and cost only time.
- After that, a restart or a change of garden, he's dazed for 0.55 seconds. He looks about, but doesn't move or lower his shades, so a press that's over by then does nothing. If he tumbles or leaves on the very tick of a glance, its stone is made but no blaze is seen.
- The picture is a keepsake, so it shows more than three stones: each thing that he petrified, once, in its latest pose. Tall fountains are cut down to fit.
- A, D, W and S go by their places on the keyboard, and R and M by their letters. If a keyboard puts R or M on one of those places, as Colemak does, that key only moves him or his shades.
- Esc, R and M act once however long they're held. After a pause or a restart, a key or an arrow button that's still held has to be pressed again.
- A finger that slides onto the other arrow counts as a later press, and one that drifts off and back doesn't. On the arrow buttons, a pen or a mouse acts as a finger does.
- The browser remembers the walk as it stood at the last gate, the best time, and whether the sound is off. It keeps the picture until he next arrives, and the title card offers it. There's one saved walk for all tabs, and any walk that passes a gate or goes around a garden replaces it without asking.
- In a short window, the status bar is wider than the garden. Its title is never cut short, and takes a second line if it must.
- "Play again" and "Map" can't be pressed for two seconds, so that a last tap at the arrow buttons doesn't dismiss the picture. Nor can the buttons on a visit's card, or Esc, which then leads to the map. Space never dismisses the card, unless Tab has been used to choose a button.
- A garden's first crossing sets records, and is announced like any other. The news takes the hint's place for four seconds, or after the last garden is a notice at the party.
- On a walk, he keeps a flower through a restart, so it counts when he then leaves by the gate. One that he takes around the garden goes to the party, but earns no rosette. In a save from before the map, every flower earns one.
- A walk's first garden, and the one that a saved walk goes back to, begin with no daze, so that crossing is timed from its first moment.
- The map of a paused visit leads back to that visit too. Choosing a garden or leaving the map ends it. Only the page holds a waiting walk, so a reload goes back to its last gate, as it always has.
- The card shows a rosette for each par that this try met, and for its flower, whether or not that's a record.

## Known limits

- Pause can't be tapped while another finger is down.
- A stone at the very top of the garden shows its time only in its slot.
- A keyboard with no Latin R or M has only the buttons for restarting and for the sound.
- On a small sideways phone, the → button overlaps the hint and his tail.

## The code

- site/src/rules has the game, with no vars or views. A tick goes from outings.stet, which has the walk and any visit, through play.stet and journey.stet to world.stet. `stet prove --list-claims` lists the claims, and the levels and their pars are in gardens.stet.
- The claims spell out their numbers, where the code has names. A claim that used the code's constant would follow any slip in it, and still be proved. In ticks, 110 is a daze, 1200 is six seconds and 2000 is ten. In milliseconds, 250.0 is the quarter of a second after which a press sweeps.
- site/src/art draws it. There are no image or sound files.
- site/src has the page's state, controls and views.
- test/real_browser.py tries what a page test can't: another keyboard layout, two mouse buttons at once, and a canvas that the browser wipes.

Of Stet's parts, it uses the look, icons, dialog, shortcuts, list_keys and toasts. The keys that move him don't go through shortcuts, which reports presses but not releases. A record that's set in play isn't a toast, which would cover the garden or the Spring button. For the same reason, the notice about saving is neither a toast nor Stet's own. It leaves out tooltips, since the only icons without words are the usual ones for pause, sound and direction.
