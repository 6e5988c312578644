# The Basilisk's New Sunglasses

This is a game that you play in a web browser. A polite basilisk is late for a party, and his glance turns things to stone for a little while. You take him through eight gardens by turning leaves, butterflies, fountains and koi into stepping stones, while ponds, urns and looking glasses bounce his gaze around corners or straight back at him. He arrives with a picture of his sculptures, which you can save.

## Start it, and cross the Lily Pond

You need Stet, and Node 22.15 or later. Stet's pages are experimental, and this one has been tried only in Chromium. Run this in the project's folder, and open the address that it prints:

    stet run

1. Press "Set off". Hold D until he's near the water, and let go.
2. Point at a leaf that's falling over the near half of the pond. The dotted line of his gaze turns gold.
3. Click when the leaf is about level with his head. He lowers his shades, and it turns to stone in midair.
4. Press Space to spring, and hold D until he's over the leaf. If he falls in, he just starts again.
5. Catch a leaf over the far half in the same way. Spring to it before the first one wakes, and then to the bank.
6. Slither through the gate. The status bar now says "2 of 8 The Butterfly Terrace".

| To | Use |
|-|-|
| slither | A and D, or ← and → |
| spring | Space, W or ↑ |
| aim his head | the pointer |
| lower his shades | a click, S or ↓ |
| pause, restart the garden, or turn the sound off or on | Esc, R and M |
| choose a garden on the map, or go back | the arrows or Tab, then Enter or Space, or Esc |

On a touch screen, arrow buttons move him. Drag a finger over the garden to aim, and lift it to glance.

## What's proved, and what's only tested

The compiler proves what his gaze turns to stone and for how long, how many stones a press makes, that a visit leaves the waiting walk alone, and which records are beaten. Running and landing, flowers, the picture, saving and the screens are only tested. The next section goes rule by rule: a point there is proved only if it says so, and none is left to a check at run time.

The game moves in *ticks*, 200 to a second of play, and a proof is about any one tick unless it says otherwise. The compiler checks that the page has no other way to play a tick, except behind the title card, where it's proved that his shades stay up. All the proofs share these gaps:

- Passing on the player's keys, pointer and buttons, with their times, is only tested.
- Keeping time is only tested: that 200 ticks take a real second, or a third of one while he's stone, and that none pass during a pause.
- Whatever is drawn is only tested, and no test listens to the sounds.
- It isn't proved that the game never panics or hangs, and the proofs say nothing of a tick that does. Those about the page's own code rest on Stet's experimental model of pages.

A robot in the tests crosses each garden and picks its flower, pausing after every glance, which is too slow for par. Another test meets both pars of each garden by the keys and the pointer, with a second or more to spare. Nobody has tried the pars by hand.

## The rules

Those in bold must always hold.

### The gaze

**The gaze follows visible reflections, and affects only the first thing it meets that isn't a mirror.**
- Proved: it can meet walls, hedges, banks, brambles, mirrors, any thing that's at least partly on the screen, and his body and tail. It meets nothing else, so it passes flowers, gates, ropes and trimmings. Each straight stretch stops at the nearest of those, other than the one that it set out from, and it turns only at a mirror.
- Proved: only what it ends on turns to stone, and only when the player lowers his shades. It then always does, unless he's stone or dazed, or the press is spent.
- Only tested: where it sets out from and which way, how far off a shape is, the angle of a reflection, and the shapes themselves. No test compares those with the drawings.

It stops at a thing, awake or stone, at the edge of the box around it. It meets him at the box around his head and body, which his crown and snout stick out of, or at his tail, even where that dips into the pond that he's looking at. It fades at its twelfth mirror.

Only an urn's round belly reflects. He can slither through an urn, and while his eye is inside, his gaze leaves it unreflected but bounces off if it comes back. In the Urn Orchard, that's from x = 964 to 1056.

**The help with aiming turns his head by at most 1.4°, and only from nothing to a thing.** So it never saves him from his reflection, or shows it to him.
- Proved: both. The 1.4° leaves out a pointer that's within one unit of his eye, or dozens of screens away.
- Only tested: that it does help when he'd only just miss.

**A blazing beam is never drawn ending on a thing that's awake.**
- Proved: the beam that's chosen to blaze never ends on anything awake, him included. While he's stone, it's the glance that caught him, unchanged.
- Proved: otherwise it's his gaze, while his shades are down. If that ends on something awake, it's the glance that made the newest stone, or there's no blaze if nothing is stone. With no blaze, his gaze is a dotted line.

The dotted line is gold when it ends on something that can be stone, and red when that's him. The glance that caught him lingers in red until it fades, and leaves alone whatever passes through it. A blaze starts from where his eye now is, so if he's moving, an earlier glance may be drawn across a wall. If he tumbles or leaves on the very tick of a glance, its stone is made but no blaze is seen.

### Stone

**No more than three things are stone at once, and the oldest wakes first.**
- Proved: all of that. A tick makes one stone at most, and its time never changes, whether he looks at it again or an older stone is cut short. It wakes early only if it's the oldest of three and a fourth is made. A restart or a change of garden leaves no stones.

**A gnome's time as stone runs out after ten seconds of play, and no sooner.**
- Proved: a gnome gets exactly ten seconds, on a walk or a visit, unless he's cut short as above.
- Proved: anything else, the basilisk included, gets six seconds, or until just after the stone before it is due, if that's later. That's never more than ten, and always six in a garden with no gnome.

**Everything resumes with the motion it had before.** A thing's place and speed depend only on how long it has been awake.
- Proved: that time stands still while it's stone, and runs on while it's awake. While the basilisk is stone, he keeps his place and his speed, and can't tumble or leave by the gate.
- Only tested: the paths themselves, and how he moves once he's awake.

Whatever is caught in the four seconds after a gnome thus waits for him. A stone's ring, and its slot in the status bar, start full and run down evenly. For its last 1.32 seconds the ring is red, and a thing trembles. If he's staring at it as it wakes, it turns to stone again as the newest, unless the press is spent. If he catches his reflection, he's one of the three stones, and the game runs at three times its speed until he wakes.

### Lowering his shades

**A press shorter than a quarter of a second makes one stone at most.** That's real time, even while the game runs fast. Once a click, S, ↓ or a lifted finger has made a stone, it's *spent*, and makes no other, himself included. But if it's still held a quarter of a second after it began, it *sweeps*, and turns whatever he sees to stone. A lifted finger never sweeps. Any press keeps his shades down for at least 0.12 seconds of play.
- Proved, over any number of ticks: one short press, with no other beside it, makes one stone at most. It's short if no frame finds it still held after a quarter of a second, and it's held until the browser reports its release.
- Proved: presses that overlap may each make a stone. That counts against the newest one that isn't spent, and no short one is counted twice. Catching himself ends them all, so it takes a new press once he wakes.
- Proved: a new press is never spent, however soon it comes, and a long one does sweep, unless he's stone or dazed.

### Getting across

**The basilisk never gets through a gate while a gnome is awake.**
- Proved: all of that.
- Only tested: that an open gate does let him through.

It's proved that he's given a thing to stand on just while it's stone. It holds him only from above, so he can spring up through it.

Water and brambles make him *tumble* back to the start of the garden, which costs only time. After a tumble, a restart or a change of garden, he's *dazed* for 0.55 seconds: he looks about, but doesn't move or lower his shades, so a press that's over by then does nothing. A walk begins with no daze, even one that was saved.

### Keys and fingers

**A finger that's steering him holds the arrow, ← or →, that it was last over, and none once it's lifted.**
- Proved: a steering finger that moves onto an arrow holds that one, and otherwise keeps the one that it had. Sliding never makes another finger steer. Only a change of arrow counts as a later press, which wins. Lifting a finger ends its hold and no other.
- Only tested: hearing each finger land, move and lift, and finding which arrow it's over.

A steering finger never springs, aims or glances, and on the arrow buttons a pen or a mouse acts as a finger does. A finger that comes down on the garden only aims, wherever it slides, and he glances where it's lifted. If both directions are held, the later one wins.

A, D, W and S go by their places on the keyboard, and R and M by their letters. It's proved that a key that moves him or his shades is never taken as a command, in play or in the pause menu, even if a layout such as Colemak puts R or M there. Esc, R and M act once however long they're held.

**A pause ends only by a press that began after it did.** A key, a finger or a mouse button that's already down when the menu opens does nothing there.
- Only tested: with keys, a finger and the mouse in the menu, and with keys on the map that it leads to. It relies on the browser to say which of a key's presses are repeats.

R and M work in the pause menu too, and M leaves the game paused. After a pause or a restart, a key or an arrow button that's still held has to be pressed again.

The party's "Play again" and "Map" can't be pressed for two seconds, so that a last tap at the arrow buttons doesn't dismiss the picture. Nor can the buttons on a visit's card, or Esc, which then leads to the map. Space never dismisses the card, unless Tab has been used to choose a button.

### Walks, visits and the map

A *walk* goes through all eight gardens to the party. If one is too hard, the pause menu lets him go around it, a minute later. He keeps a flower through a restart. One that he takes around the garden goes to the party, but sets no record. The party's picture is a keepsake, so it shows each thing that he petrified, once, in its latest pose, with tall fountains cut down to fit.

The title card, the pause menu and the party each offer the *map*, and it leads back to them. It shows each garden with its records and pars. The first garden is always open. Another opens once a walk reaches it, even by going around, or he crosses the one before it. The rest can't be chosen.

Choosing a garden starts a *visit*: that garden alone, as after a restart, by all the usual rules, with its flower there on every try. The status bar shows this try's time and stones. The gate brings up a card with the time, stones, flower and any records beaten, which offers the same garden, the next if there is one, and the map. The map of a paused visit leads back to that visit too, and choosing a garden or leaving the map ends it.

**A visit never changes a walk, whether waiting or saved, nor the picture or the best time to the party.**
- Proved: beginning, playing, restarting or ending a visit leaves the waiting walk exactly as it was, and he can't go around during one. The two functions that save the walk, the picture and the best time are never called during a visit.
- Only tested: that nothing else, such as saving a record, writes over those three.
- Only tested: that a visit ends at its card and not at the party, that nothing offers a new walk during one, and that the map leads back to the walk, paused.

### Records

A *crossing* runs from entering or restarting a garden to its gate, on a walk or a visit. A tumble doesn't begin a new one, and going around isn't one. Each garden keeps its best time, its fewest stones, and whether he has ever left by its gate with its flower. Each may come from a different crossing.

**A time or stones record comes only from a real crossing of that garden. No record ever gets worse, and no garden shuts again.**
- Proved: a crossing is reported just when the game finds him through the gate, and the compiler checks that no other file can make one up. It has that garden, and every stone that he made in it, counting himself and repeats. Its time runs on the clock that makes him late, from when he could first move, and is rounded down to tenths of a second.
- Proved: a crossing replaces just the records that it beats, in its own garden, and opens the next garden. Times are compared as rounded, and a tie beats nothing. A saved walk can only open gardens and earn flowers. Neither makes a record worse or shuts a garden.
- Only tested: finding that he's at the gate, and so that a crossing is a real one.
- Only tested: handing each crossing to the records, saving them, other tabs, reading an earlier save, the rosettes, and that a shut garden can't be chosen.

On a walk, a new record is announced, even on a garden's first crossing. The news takes the hint's place for four seconds, or after the last garden is a notice at the party.

A record at or under par earns a rosette, and so does the flower, which makes 24 in all. A visit's card shows those that this try would earn, whether or not it set a record.

| Garden | 1 | 2 | 3 | 4 | 5 | 6 | 7 | 8 |
|-|-|-|-|-|-|-|-|-|
| Par in seconds | 5.5 | 6.0 | 8.5 | 5.5 | 7.0 | 7.5 | 6.0 | 8.0 |
| Par in stones | 2 | 3 | 3 | 3 | 2 | 3 | 3 | 4 |

### Saving

The browser remembers the walk as it stood when he last left a garden, and a reload goes back to that, even if the walk was waiting on a visit. There's one saved walk for all tabs, and any walk that passes a gate or goes around a garden replaces it without asking.

It also remembers the best time, whether the sound is off, and the picture, which the title card offers until he next arrives. Records and open gardens outlast reloads, new walks and play in other tabs. A save from before the map keeps all that it has, opens the gardens that it reached (all eight if he ever arrived), and earns a rosette for each of its flowers.

If the browser's storage is full or blocked, the game goes on without saving, and a notice says so until what it's about has been saved. It's above the status bar in play, and within each other screen, menu and card. It covers neither the garden nor the hint, so there's nothing to dismiss.

**The notice that the game can't be saved never covers a button.**
- Only tested: on every screen, in twelve sizes of window.

### Small windows

In a short window, the status bar is wider than the garden. Its title is never cut short, and takes a second line if it must.

## Known limits

- A browser that's killed can lose its last minute of saves, with no notice. Closing it normally loses nothing.
- If two tabs save records within a few milliseconds, one's may be lost.
- Pause can't be tapped while another finger is down.
- A stone at the very top of the garden shows its time only in its slot.
- A keyboard with no Latin R or M has only the buttons for restarting and for the sound.
- On a small sideways phone, the → button overlaps the hint and his tail.

## Working on it

    stet run --watch    # serves it, and follows your edits
    stet test           # needs Chromium
    stet test --scripts # also runs test/real_browser.py, which needs Python 3
    stet prove          # with --list-claims, lists the claims too
    stet release        # writes the site to site/dist

- site/src/rules has the game, with no vars or views. A *journey* is either a walk or a visit. A tick goes from outings.stet, which has both, through play.stet and journey.stet to world.stet. The levels and their pars are in gardens.stet, and routes.tests has a way to meet each par.
- site/src/art draws it on a 2D canvas. There are no image or sound files.
- site/src has the page's state, controls and views. The page tests share player.tests to begin and play, saved_games.tests to write a save, and layout.tests to see what fits.
- test/real_browser.py tries what a page test can't: another keyboard layout, two mouse buttons at once, and a canvas that the browser wipes.

The claims spell out their numbers, where the code has names, because a claim that used the code's constant would follow any slip in it and still be proved. In ticks, 110 is a daze, 1200 is six seconds and 2000 is ten. In milliseconds, 250.0 is when a press begins to sweep.

Of Stet's parts, it uses the look, icons, dialog, shortcuts, list_keys and toasts. The keys that move him don't go through shortcuts, which reports presses but not releases. A record that's set in play isn't a toast, which would cover the garden or the Spring button. For the same reason, the notice about saving is neither a toast nor Stet's own. It leaves out tooltips, since the only icons without words are the usual ones for pause, sound and direction.
