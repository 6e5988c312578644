/*
 * Each part of the page has one section, which ends with what changes on other screens. Most parts
 * are more compact in a window that's up to 900 pixels wide or 620 high.
 */
@import "stet/look";

/* The build works the look's colors out from this, so it can't say var(--pink). */
@palette { color: #d12d70; gray: warm }

:root {
  --font-sans: Georgia, "Liberation Serif", serif;
  --font-heading: var(--font-sans);
  --font-size: 17px;
  --radius: 10px;
  --ink: #26202e;
  --paper: #fff8e7;
  --yew: #142622;
  --gold: #ffd257;
  --gilt: #d9b86c;
  --faint-gilt: #d9b86c88;
  --pink: #d12d70;
  --deep-pink: #b81d5d;
  --petal-pink: #f0548f;
  --stone: #66676e;
  --pale-stone: #dcdad5;
}

body { margin: 0; background: var(--yew) }

/* The frame, the garden and its hint */

/* The garden is as large as it can be while the bar above it and the hint below it still fit. */
main {
  display: grid;
  grid-template-columns: minmax(0, 1fr);
  align-content: center;
  gap: 10px;
  width: min(100% - 16px, (100dvh - var(--around-garden, 120px)) * 16 / 9);
  min-height: 100dvh;
  margin: auto;
  background: none;
  color: var(--paper);
  outline: none;
}

canvas {
  display: block;
  width: 100%;
  aspect-ratio: 16 / 9;
  border-radius: 14px;
  box-shadow: 0 10px 40px #0008;
}

#garden { cursor: crosshair; touch-action: none; user-select: none }

.hint { position: relative; margin: 0; font-size: 1.15rem; font-style: italic; text-align: center }
.hint:has(.news) span { opacity: 0 }
.news { position: absolute; inset: 0; color: var(--gold) }

@media (max-width: 900px), (max-height: 620px) {
  main { --around-garden: 100px; gap: 6px }
  main:has(.title-screen, .arrival) { width: min(100% - 16px, max(660px, 140dvh)); padding-block: 8px }
  .hint { font-size: 0.85rem; line-height: 1.2 }
}

/* The status bar. Where a short window makes the garden narrow, the bar reaches past its sides. */

.status-bar {
  display: grid;
  grid-template-columns: 1fr auto 1fr;
  align-items: center;
  justify-self: center;
  gap: 8px 14px;
  width: max(100%, min(100vw - 16px, var(--bar-width, 960px)));
  white-space: nowrap;
  user-select: none;
}

.status-bar h1 { margin: 0; white-space: normal; font-size: 1.35rem; line-height: 1.1 }
.status-bar small { margin-right: 6px; color: var(--gold); font-size: 0.95rem; font-weight: normal }

.stones { display: flex; gap: 6px; margin: 0; padding: 0; list-style: none }

.stones li {
  position: relative;
  width: 80px;
  height: 28px;
  margin: 0;
  overflow: hidden;
  border: 1px dashed #fff5;
  border-radius: 14px;
  font-size: 0.95rem;
  line-height: 26px;
  text-align: center;
}

.stones .taken { border: 1px solid #d5d3cf }
.stones div { position: absolute; height: 100%; background: var(--stone) }
.stones span { position: relative }

.tally { display: flex; align-items: center; justify-content: end; gap: 6px }
.tally span { display: flex; align-items: center; gap: 5px; margin-right: 8px; font-variant-numeric: tabular-nums }
.tally span svg { color: var(--gold) }
.tally button { border-color: #fff3; background: none; color: inherit }
.tally button:hover { background: #fff2 }

@media (max-width: 900px), (max-height: 620px) {
  .status-bar { --bar-width: 724px }
  .status-bar h1 { font-size: 1rem }
  .stones li { width: 56px; font-size: 0.75rem }
  .tally span { margin-right: 0; font-size: 0.8rem }
  .tally span svg { display: none }
}

/* The slots give up the middle, so that the title has room for one line. */
@media (max-width: 740px) {
  .status-bar { grid-template-columns: auto auto 1fr; column-gap: 8px }
}

/* On an upright phone, the title has a row to itself. */
@media (max-width: 640px) and (orientation: portrait) {
  .status-bar { grid-template-columns: auto 1fr; column-gap: 4px }
  .status-bar h1 { grid-column: 1 / -1 }
  .stones { gap: 3px }
  .stones li { width: 50px }
}

/* On the narrowest, so do the slots and the tally. */
@media (max-width: 385px) and (orientation: portrait) {
  .status-bar { grid-template-columns: minmax(0, 1fr) }
  .tally { justify-content: start }
  .tally [role="timer"] { margin-right: auto }
}

/* The arrow buttons, which only a touch screen has */

.touch-pad { display: none }

@media (pointer: coarse) {
  .touch-pad {
    position: fixed;
    inset: auto 10px 14px;
    display: flex;
    gap: 8px;
    pointer-events: none;
  }

  .touch-pad button {
    width: 64px;
    height: 64px;
    border-radius: 50%;
    background: #fff8e7cc;
    pointer-events: auto;
    touch-action: none;
    user-select: none;
  }

  .touch-pad button:last-child { margin-left: auto }
}

/* The title card */

.title-screen { position: relative }

.title-card {
  position: absolute;
  top: 50%;
  right: 2.5%;
  display: grid;
  gap: 18px;
  width: 450px;
  padding: 30px 34px;
  border-radius: 16px;
  outline: 1px solid var(--gilt);
  outline-offset: -9px;
  background: var(--paper);
  box-shadow: 0 12px 40px #14262255;
  color: var(--ink);
  translate: 0 -50%;
}

.title-card h1 { margin: 0; font-size: 1.9rem; line-height: 1.1 }
.title-card em { display: block; color: var(--pink); font-size: 1.5em }
.title-card p { margin: 0 }
.title-card .best { font-style: italic; text-align: center }
.title-card button { flex: 1; min-height: 44px; font-size: 1.1rem }

@media (max-width: 900px), (max-height: 620px) {
  .title-card { right: 2%; gap: 8px; width: 400px; padding: 20px 22px; font-size: 0.9rem }
  .title-card h1 { font-size: 1.4rem }
}

/* On an upright phone, it's below the garden. */
@media (max-width: 640px) and (orientation: portrait) {
  .title-card { position: static; gap: 14px; width: auto; margin-top: 10px; translate: none }
}

/* The instructions, on the title card and in the pause menu */

.instructions { display: grid; grid-template-columns: 1fr 1fr; gap: 12px; margin: 0 }
.instructions div { display: block }
.instructions dt { color: var(--ink); font-weight: bold }
.instructions dd { margin: 0 }
.instructions kbd + kbd { margin-left: 3px }
.for-touch { display: none }

@media (pointer: coarse) {
  .for-keys, dl.shortcuts { display: none }
  .for-touch { display: grid }
}

/* Dialogs, and the pause menu */

dialog { width: 400px; background: var(--paper); color: var(--ink) }
dialog .stack > button { width: 100% }

@media (max-width: 900px), (max-height: 620px) {
  dialog .stack { gap: 8px }
}

/* In a short window, the list of keys would push the pause menu's buttons out of view. */
@media (max-height: 520px) and (min-width: 700px) and (not (pointer: coarse)) {
  .pause-menu { width: 660px }
  .pause-menu > .stack { display: grid; grid-template-columns: 1fr auto; align-items: center; gap: 24px }
}

/* Pars and rosettes */

dd.par { color: #5d5563; font-style: italic }
.rosette svg { display: block; width: 30px; height: 40px }
.rosette-time { color: #4f8fe8 }
.rosette-stones { color: #9a72f0 }
.rosette-flower { color: var(--petal-pink) }

/* The card at the end of a visit */

.visit-card { width: 440px; text-align: center }
.visit-card h2 { outline: none; color: var(--pink); font-size: 1.6rem; font-style: italic }
.visit-card h2 small { display: block; color: var(--ink); font-size: 1rem; font-weight: normal }
.visit-card dl { display: grid; grid-template-columns: repeat(3, 1fr); gap: 0; margin: 0 }
.visit-card dl div { display: flex; flex-direction: column; align-items: center; gap: 2px }
.visit-card dl div + div { border-left: 1px solid var(--gilt) }
.visit-card dd { margin: 0 }
.visit-card dd:has(.rosette) { margin-top: auto }
.visit-card .result { font-size: min(1.25rem, 4.8vw); font-weight: bold; white-space: nowrap }
.visit-card fieldset { display: flex; flex-flow: row wrap; gap: 8px; margin: 0; padding: 0; border: 0 }
.visit-card fieldset button { flex: 1; min-height: 44px; white-space: nowrap }

@media (max-width: 900px), (max-height: 620px) {
  .visit-card dd.par, .visit-card .badge { font-size: 0.76rem }
}

/* The arrival */

.arrival { display: flex; flex-wrap: wrap; align-items: center; gap: 10px }
.arrival div { flex: 1 1 420px }
.arrival h1 { margin: 0; outline: none; font-size: 1.25rem }
.arrival h1 + p { margin: 0; font-size: 0.95rem; font-style: italic; line-height: 1.25 }

.toasts { --toasts-inset: 1rem 1rem auto auto }
.toast { background: var(--paper); color: var(--ink) }

@media (prefers-reduced-motion: no-preference) {
  #picture { animation: develop 1.4s ease-out }
}

@keyframes develop {
  from { filter: sepia(1) brightness(2.2); opacity: 0; rotate: -3deg; scale: 0.85 }
}

/* The map */

main:has(.map) { width: 100% }

.map {
  --plot-width: clamp(232px, min(26vw, 30.5dvh), 380px);
  position: relative;
  display: grid;
  grid-template-rows: auto 1fr;
  min-height: 100dvh;
  outline: none;
  color: var(--ink);
}

.estate { position: absolute; height: 100%; aspect-ratio: auto; border-radius: 0; box-shadow: none }

.map header, .map ol { position: relative; width: min(100%, var(--plot-width) * 4.6); margin: 0 auto }
.map header { display: flex; flex-wrap: wrap; align-items: center; gap: 6px 18px; padding: 10px 20px }
.map h1 { margin: 0 auto 0 0; font-size: 1.7rem; line-height: 1.1 }
.map h1 em { color: var(--deep-pink) }
.map .total { display: flex; align-items: center; gap: 6px; margin: 0; font-size: 1.1rem; font-weight: bold }
.map .total svg { width: 27px; height: 36px; color: var(--petal-pink) }
.map nav { display: flex; gap: 8px }
.map nav button { min-height: 44px; border: 2px solid var(--paper); background: var(--yew); color: var(--paper) }

.map ol {
  display: grid;
  grid-template-columns: repeat(3, var(--plot-width));
  align-items: center;
  justify-content: space-evenly;
  gap: 48px 0;
  padding: 12px 0 32px;
  list-style: none;
}

.map li { position: relative; margin: 0 }

.plot {
  padding: 6px 6px 4px;
  border-radius: 14px;
  background: var(--paper);
  box-shadow: 0 6px 18px #14262277;
}

.plot canvas { border-radius: 9px; box-shadow: none }

.plot h2 { margin: 3px 0 1px; font-size: 1rem; line-height: 1.25; white-space: nowrap }
.plot button { width: 100%; outline: none; background: none; text-align: center; opacity: 1 }

/* The whole of a plot is its button. */
.plot button::after { content: ""; position: absolute; z-index: 1; inset: 0 }
.plot:has(button:enabled:hover) { box-shadow: 0 0 0 3px var(--gold), 0 10px 24px #142622aa }
.plot:has(:focus-visible) { outline: 4px solid var(--gold); box-shadow: 0 0 0 6px var(--ink) }

.plot .numeral, .plot .padlock { position: absolute; display: grid; place-items: center; border-radius: 50% }

.plot .numeral {
  inset: -9px auto auto -9px;
  width: 32px;
  height: 32px;
  border: 2px solid var(--paper);
  background: var(--pink);
  color: white;
  font-weight: bold;
  line-height: 1;
}

.plot .padlock { inset: 19% calc(50% - 24px) auto; height: 48px; background: #26202ecc; color: var(--gold) }
.plot .padlock svg { width: 24px; height: 24px }

.plot dl { display: grid; grid-template-columns: 1fr 1.2fr 1fr; gap: 0; margin: 0; text-align: center }
.plot dl div { position: relative; display: block }
.plot dl div + div { border-left: 1px solid var(--faint-gilt) }
.plot dd { margin: 0; font-size: 0.85rem; line-height: 1.25; white-space: nowrap }
.plot .record { font-weight: bold }
.plot .par { font-size: 0.76rem }
.plot .rosette { position: absolute; top: 100%; left: calc(50% - 12px) }
.plot .rosette svg { width: 24px; height: 32px }

/* A garden that's shut looks as though he has glanced at it. */
.plot.shut { background: var(--pale-stone) }
.shut canvas { filter: grayscale(0.85) contrast(0.6) brightness(1.15) }
.plot.shut .numeral { border-color: var(--pale-stone); background: var(--stone) }

.party { display: grid; place-items: end center; aspect-ratio: 4 / 3 }
.party span { color: var(--paper); font-size: 1.3rem; font-style: italic; font-weight: bold }

/* Where the map scrolls a long way, the way back stays under a thumb. */
@media (max-width: 819px), (max-height: 620px) {
  .map nav { position: fixed; z-index: 2; inset: auto 8px 10px; justify-content: center; pointer-events: none }
  .map nav button { padding-inline: 10px; font-size: 0.9rem; pointer-events: auto }
  .map ol { padding-bottom: 84px }
  .map button { scroll-margin: 170px }
}

/* In a narrow window, the gardens zigzag down one column. */
@media (max-width: 819px) {
  .map { --plot-width: min(100vw - 84px, 320px) }
  .map header { justify-content: center }
  .map h1 { margin: 0; font-size: 1.5rem }
  .map ol { grid-template-columns: minmax(0, 1fr); gap: 44px; max-width: 560px; padding: 26px 18px 64px }
  .map li { width: var(--plot-width) }
  .map li:nth-child(even) { justify-self: end }
}

/* The notice that the game couldn't be saved. It's always in the flow, so it covers nothing. */

.save-notice {
  margin: 0;
  color: var(--deep-pink);
  font-size: 0.85rem;
  font-weight: bold;
  line-height: 14px;
  text-align: center;
}

/* In play, it takes its room from the gaps, and not from the garden. */
main:has(> .save-notice) { gap: 3px }
main > .save-notice { color: var(--gold) }

/* A dialog shows its own instead, which sits in its padding so as to push no button out of view. */
main:has(dialog) > .save-notice { visibility: hidden }
dialog > .save-notice { margin: -18px 0 4px }

/* At the party it's a line of the caption, and on the map it's a row of the heading. */
.arrival .save-notice { padding-top: 4px; color: var(--gold); text-align: start }
.map .save-notice { flex-basis: 100%; color: inherit }
