# The Basilisk's New Sunglasses

A polite basilisk is late for a party, and his glance turns things to stone for a little while. Take him through eight gardens by turning leaves, butterflies, fountains and koi into stepping stones. Ponds, urns and looking glasses bounce his gaze around corners, or straight back at him. He arrives with a picture of every sculpture that he made, which you can save.

It's a web page that draws on a 2D canvas, written in Stet. Stet's pages are experimental, and this one has been tried only in Chromium.

    stet run --watch    # serves it, and prints the address
    stet test           # needs Node 22.15 or later, and Chromium
    stet prove
    stet release        # writes the site to site/dist

## Playing

| To | Use |
|-|-|
| slither | A and D, or ← and → |
| spring | Space, W or ↑ |
| aim his head | the pointer |
| lower his shades | a click, S or ↓, which you can hold to sweep his gaze about |
| pause, restart the garden, or turn off the sound | Esc, R and M |

A dotted line shows where he's looking. It's gold when it ends on something that can be stone, and red when that's him. On a touch screen, arrow buttons move him, a finger aims, and he glances when it's lifted. If a garden is too hard, the pause menu lets him go around it, a minute later.

## The rules, and what's proved

**The gaze follows visible reflections, and affects only the first thing it meets that isn't a mirror.** It's proved that each stretch of the gaze stops at the nearest of the garden's obstacles, that it turns only at a mirror, and that its target is whatever its last stretch ends on. It's also proved that nothing else turns to stone, that nothing does unless the player lowers his shades, and that the target then always does, if he's awake and the press isn't spent (see below). The geometry (how far off a shape is, and the angle of a reflection), the listing of a garden's obstacles and the drawing of the gaze are only tested.

**No more than three things are stone at once, and the oldest wakes first.** That's proved. So is that a stone lasts 1,200 ticks, which is six seconds, and that it wakes sooner only to make room for a fourth. Restarting or leaving a garden begins again with no stones.

**Everything resumes with the motion it had before.** A thing's place and speed depend only on how long it has been awake. It's proved that a tick of a garden leaves that count alone for a stone, and adds one for anything else. It's also proved that such a tick changes nothing about the basilisk while he's stone, including his speed. The paths themselves, and that a statue isn't sent back to the start, are only tested.

**A press shorter than a quarter of a second makes one stone at most.** Once a click, S or ↓ has made a stone, it's spent. It makes no other, himself included, unless it's still held a quarter of a second after it began, and from then on it sweeps. A lifted finger makes one stone at most. Each new press counts afresh, however soon it comes. It's proved that no press has a second stone counted against it until it has been timed at a quarter of a second, that a new press always leaves him free to make a stone, and that a garden's tick makes no stone when it's told that the press is spent. Timing a press, the start of its sweep, and the page's code that joins the presses to the ticks are only tested.

**A blazing beam is never drawn ending on a thing that's awake.** When he catches his reflection, the beam that lingers is the glance that caught him: red, from his eye by each mirror and back, and unchanged until it fades. Things that pass through it are left alone. It's proved that the gaze that's chosen to blaze never ends on anything awake, him included, and that on the tick when he or a thing turns to stone, it's the glance that did it. It's also proved that no tick of a garden changes the blaze while he stays stone. Painting it, with its color and its fading, is only tested.

Everything else is only tested: running and landing, gates, flowers, the picture, saving and the controls. A robot in the tests crosses each garden and picks its flower, which shows that it can be done but not how hard it is. No test listens to the sounds.

## Where the brief was silent

- If he catches his reflection, he's one of the three stones, for the same six seconds. The game runs at three times its speed until he wakes, and it then takes a new press to lower his shades.
- A stone blocks the gaze. Staring at it doesn't make it last longer, but one that he's still staring at when it wakes turns to stone again, as the newest, unless the press is spent.
- A press keeps his shades down for at least 0.12 seconds of play, spent or not. If a spent gaze falls on something that's awake, the blaze goes to the stone that he has just made instead, from wherever his eye now is.
- The quarter of a second is real time, even while the game runs fast. Presses that overlap may each make a stone, and a stone counts against the newest one that isn't spent.
- Banks, hedges, walls and brambles stop the gaze. It passes in front of flowers, gates, ropes and trimmings. Only an urn's round belly reflects, and a thing is met at the edge of the box around it.
- He can slither through an urn. While his eye is inside one, his gaze leaves it unreflected, though it bounces off that urn if it comes back. In the Urn Orchard that's while he stands between x = 964 and 1056.
- A reflection can catch any part of him, even where his tail dips into the pond that he's looking at.
- The gaze fades at its twelfth mirror, and doesn't reach a thing that's wholly off the screen.
- If he'd only just miss a thing, he turns his head by up to 1.4° to see it. That never saves him from his own reflection.
- A stone holds him only from above, so he can spring up through one.
- A gnome holds the gate shut for as long as he's awake. Water and brambles send the basilisk back to the start of the garden, and cost only time.
- The picture is a keepsake, so it shows more than three stones: each thing that he petrified, once, in its latest pose. Tall fountains are cut down to fit.
- The browser remembers the walk as it stood at the last gate, the best time, and whether the sound is off.

## The code

- site/src/rules has the game, with no vars or views. The claims are in stones.stet, gaze.stet, presses.stet and world.stet, and the levels are in gardens.stet.
- site/src/art draws it. There are no image or sound files.
- site/src has the page's state, controls and views.

Of Stet's parts, it uses the look, icons, dialog, shortcuts and toasts. The keys that move him don't go through shortcuts, which reports presses but not releases. It leaves out tooltips, since the only icons without words are the usual ones for pause, sound and direction.
