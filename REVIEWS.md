# Reviews

## 2027-01-08, a second look, of 6aee63f

I looked where the review below didn't. I found one small bug, in the pause menu, and none in the rules, the records or the saves. The program hasn't changed since that review, so its findings still stand.

### The bug

**Letting go of Space ends a pause that was begun while it was held.**
- Input: set off, and hold Space to spring. Click the Pause button, keep Space down until the keyboard repeats it (about half a second), and let go.
- Right: the game stays paused, since the player has pressed nothing in the menu. README.md says that after a pause, a key that's still held has to be pressed again.
- Seen: the menu closed as Space came up, and play went on. Three seconds later he was 0:03 late. It didn't happen when I paused by Esc, after which Space wasn't repeated.

### For the owner to decide

I saw each of these. They may be deliberate, but could hurt a player.
- **A browser that's killed loses its latest records and gates.** I crossed two gardens, six seconds apart, and killed Chromium 20 s later. The second garden's records were gone, garden 3 was shut again, and the title card offered "Back to garden 2". Closing it normally lost nothing. `stet doc PAGES.saving` warns of up to a minute of this, but README.md doesn't.
- **Pause can't be tapped while a thumb is on an arrow button.** On a touch screen of 390 by 664, a second finger's tap on Pause did nothing until the thumb was lifted.
- **A stone at the very top of the garden shows no ring.** Restart the Lily Pond, and click (549, 5) at 3.9 s. The leaf is stone, and only its slot shows its time.
- **Two tabs that reach their gates at the same instant lose one's records,** as README.md warns. That happened every time, and never when they were a tenth of a second apart. I found no way for one player to cause it, since a tab pauses when it's left.

### What I tried

The built site, in Chromium:
- Two whole walks by touch alone, on an upright phone and a sideways one, in dark mode. Then the PNG that "Save the picture" downloads, which agreed with the walk.
- A real save from the game as it was before the map (3249a41), and a tab of that game which walked on to the party while the new one set a record. Nothing was lost.
- A second tab that was idle, busy, frozen, suspended or in the back-forward cache while the first set records. It never wrote over one.
- The walls, hedges, brambles and urns of all eight gardens, outlined over their drawings. They match.
- The clock at 10 to 250 frames a second, where it keeps time. At 5, the whole game runs at half speed.
- Double clicks on the menus, a stylus, Caps Lock, the map's keys after a click on a shut garden, a change of tab, and the browser closing a visit's card.
- That a spring starts a sound, and doesn't once M is pressed. And 120 rounds of the map and a visit, which left no more elements or listeners behind.

The keys and fingers were Chromium's simulated ones. I didn't try another browser, a real phone, a screen reader, or listening to the sounds. As the issue asks, I didn't check what README.md calls proved.

## 2027-01-08, of 7ba5f9e

I found no bug in the game's rules, its records or its saves. I found two small ones in the layout.

### Bugs, worst first

**1. When the browser can't save, the notice about it is garbled and covers the controls.**
- Input: fill the site's local storage. Set off, go around the first garden, and pause.
- Right: the notice reads as a sentence, and leaves the buttons clear. The game is meant to go on without storage.
- Seen: in the pause menu, "Your changes couldn't be saved on this device" is set about one word to a line, in a tall box with a scroll bar. At 1280 by 720 it covers "Go around it" and "Map", and on a phone at 844 by 390 "Restart this garden" too. In play on an upright phone (360 by 640, or 390 by 844), it covers all three arrow buttons while the clock runs. "Dismiss" clears it.

**2. On a phone that's held sideways, the status bar doesn't say that it's a visit.**
- Input: a touch screen of 667 by 331 or 780 by 280, about what a phone leaves under its browser's bar. Visit the Looking-Glass Walk from the map.
- Right: "The status bar says that it's a visit", as the map's ticket asks (3249a41).
- Seen: its title is just "A…" at the first size, and is gone at the second. On a walk, "7 of 8" and the garden's name are gone at both.

### For the owner to decide

I saw each of these. They may be deliberate, but could hurt a player.
- **A thumb that slides from → onto ← keeps him running right** until it's lifted. In the Lily Pond, that ran him into the water.
- **His reflection can cost him nearly ten seconds.** In the Urn Orchard I caught the gnome, and half a second later himself, and he was stone for 9.5 s. That's README.md's open question.
- **Going around a garden replaces the saved walk,** where README.md says only that passing a gate does. With a walk saved at garden 7, "Start afresh" and one "Go around it" left it at garden 2, without asking.
- **The pause menu lists R and M,** which do nothing there. On a Russian keyboard, R doesn't restart in play either.
- **On a small phone that's held sideways** (640 by 360), the → button hides the start of the hint, and part of his tail.

A click is still lost while he's dazed, and his gaze still leaves the standing urn unreflected. The owner has settled both.

### What I tried

The built site, in Chromium:
- A whole walk by keys and pointer, then its records, a visit from the party, and the fullest picture, of 41 sculptures.
- All five gnomes, each of whom woke after ten seconds. Short clicks at the snail in real time, all 25 of which made one stone.
- Records from two tabs, and storage that's full, blocked or cut short.
- Esc and clicks outside the dialogs, a mouse button let go outside the garden, about 20 sizes of window, a processor slowed four times, and 900 random clicks, taps, keys and reloads.

The rules alone: 250,000 ticks of random play in each garden. Nothing panicked, he never entered a wall or jumped position, and no stone was given more than ten seconds.

I didn't try another browser, a real phone, listening to the sounds, or two tabs that save within a few milliseconds.

### What the proofs permit

In a copy, I made four slips at once, and all 139 claims were still proved. None of them is in the program. README.md now says that these four jobs aren't proved.
- Touching the flower counted as going through the gate, and so set records.
- His gaze set out backward.
- Saving a record erased the saved walk and the picture, even on a visit.
- A restart did nothing on a walk.
