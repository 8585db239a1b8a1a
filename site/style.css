@import "stet/look";

@palette { color: #e0a048; gray: warm }

:root {
  --font-heading: "Iowan Old Style", "Palatino Linotype", Palatino, Georgia, "Liberation Serif", serif;
  --radius: 10px;
  --cocoa: #24120b;
  --cream: #f6e6c2;
  --faded: #c4a583;
  --gold: #eeb45c;
}

html, body { background: var(--cocoa) }

.app {
  display: grid;
  grid-template:
    "header stage" auto
    "panel stage" minmax(0, 1fr)
    "panel serving" auto
    "panel controls" auto / 21rem minmax(0, 1fr);
  height: 100dvh;
  background: var(--cocoa);
  color: var(--cream);
}

button.ghost { color: var(--cream) }
button.ghost:disabled { opacity: 0.45 }
button.ghost:hover:enabled { background: #42251a }
button.ghost[aria-pressed=true] { background: #42251a; color: var(--gold) }

.app > header { grid-area: header; padding: 1.5rem 1.5rem 0 }
.app > header p { margin: 0.6rem 0 0; color: var(--faded) }
h1 { margin: 0; font-size: 2.5rem; font-weight: 600; line-height: 1; letter-spacing: 0 }
h1 em { display: block; color: var(--gold); font-size: 0.72em; font-weight: 400; line-height: 1.2 }

.stage { grid-area: stage; position: relative; overflow: hidden; background: #f0d9aa }
.stage canvas { position: absolute; inset: 0; width: 100%; height: 100% }
#jars { outline: none; touch-action: none; user-select: none; -webkit-tap-highlight-color: transparent }
#jars.choose { cursor: pointer }
#jars.grab { cursor: grab }
#jars.grabbing { cursor: grabbing }

#lens {
  inset: auto auto 1rem 1rem;
  height: auto;
  aspect-ratio: 1;
  border-radius: 50%;
  box-shadow: 0 0 0 4px var(--cocoa), 0 0 0 6px var(--gold), 0 0.5rem 2rem #24120b80;
  opacity: 0;
  visibility: hidden;
  pointer-events: none;
  transition: opacity 0.25s, visibility 0.25s;
}
#lens.shown { opacity: 1; visibility: visible }

/* Its figures never wrap, and its note keeps its room when the feast ends, since either would resize the stage. */
.serving {
  grid-area: serving;
  display: flex;
  flex-wrap: wrap;
  align-items: center;
  justify-content: center;
  gap: 0.3rem 0.6rem;
  padding: 0.4rem 1rem;
  background: #331b11;
}
.serving .order { flex: 0 1 21rem; min-width: 0; font-size: min(1em, 4.2vw); font-variant-numeric: tabular-nums }
.serving p { margin: 0; color: var(--faded); line-height: 1.25rem; white-space: nowrap }
.serving small { display: block; color: var(--gold); font-size: 0.75rem; line-height: 1rem }
.serving small.spent { visibility: hidden }
.serving b { color: var(--cream); font-weight: 600 }
.serving strong { color: var(--gold); font: 600 1.15rem / 1 var(--font-heading) }
.serving .actions { display: flex; gap: 0.6rem }
.serving button {
  min-width: 6.5rem;
  height: 2.5rem;
  border: 1px solid var(--gold);
  background: none;
  color: var(--gold);
  font-weight: 600;
}
.serving button:hover:enabled { background: #42251a }
.serving button:enabled[aria-pressed=true] { background: var(--gold); color: var(--cocoa) }
.serving button:disabled { opacity: 0.35 }

.controls {
  grid-area: controls;
  display: flex;
  flex-wrap: wrap;
  align-items: center;
  gap: 0.6rem 1.5rem;
  padding: 0.8rem 1.25rem 0.8rem 0;
}
.controls [role=status] { flex-basis: 100%; margin: 0; font: italic 1.15rem / 1.25 var(--font-heading) }
.controls .pour { min-width: 7.5rem; height: 2.75rem; font-size: 1.1rem; font-weight: 600 }
.controls .height { display: flex; flex: 1 1 11rem; align-items: center; gap: 0.7rem; max-width: 26rem }
.controls .height input { flex: 1; min-width: 0 }
.controls .height span { min-width: 3.4rem; font-variant-numeric: tabular-nums; white-space: nowrap }
.controls .extras { display: flex; flex-wrap: wrap; gap: 0.25rem; margin-inline-start: auto }

.app > aside {
  grid-area: panel;
  display: flex;
  flex-direction: column;
  gap: 1.6rem;
  padding: 1.6rem 1.5rem 1rem;
  overflow-y: auto;
  font-variant-numeric: tabular-nums;
}
aside footer { display: flex; gap: 0.25rem; margin: auto -0.6rem 0 }
aside section h2 {
  display: flex;
  flex-wrap: wrap;
  justify-content: space-between;
  align-items: baseline;
  margin: 0 0 0.5rem;
  font: 600 1.25rem var(--font-heading);
  letter-spacing: 0;
}
aside h2 small { color: var(--faded); font: 0.8rem var(--font-sans) }

.in-red { --place: #d9603a }
.in-blue { --place: #48aab3 }
.in-froth { --place: #e6bd8c }
.in-falling { --place: #fff6e4 }
.in-spilled { --place: #8a6650 }
.in-cup { --place: #f0b455 }
.in-served { --place: #4fbd88 }

.head p { display: flex; justify-content: space-between; align-items: baseline; margin: 0 0 0.5rem }
.head strong { font: 600 2.4rem / 1 var(--font-heading); white-space: nowrap }
.head em { color: var(--gold); font: italic 1.25rem var(--font-heading) }
.meter, .shares { position: relative; height: 0.7rem; overflow: hidden; border-radius: 1rem; background: #42251a }
.meter > * { position: absolute; inset-block: 0 }
.meter .best { background: #6d4730 }
.meter .froth { background: linear-gradient(90deg, #b87c48, #f3d3a6) }
.meter span { width: 2px; background: var(--cocoa) }

.shares { display: flex }
.shares div { background: var(--place) }
.ledger dl { display: grid; grid-template-columns: 1fr; gap: 0.25rem; margin: 0.7rem 0 0 }
.ledger dl div { display: flex; align-items: center; gap: 0.6rem }
.ledger dl div::before { content: ""; width: 0.6rem; height: 0.6rem; border-radius: 50%; background: var(--place) }
.ledger dt { flex: 1; margin: 0; color: var(--faded); font-size: inherit; font-weight: 400 }
.ledger dd { margin: 0 }

.guests li { display: grid; grid-template-columns: 3.8em 3em 4em 1fr; gap: 0.3rem; margin: 0; white-space: nowrap }
.guests li > :not(:first-child) { text-align: end }
.guests li > :nth-child(2):last-child { grid-column: 2 / -1 }
.guests li button { color: inherit; text-align: start }
.guests li button:enabled { text-decoration: underline dotted var(--faded); text-underline-offset: 0.25em }
.guests li button:is(:hover:enabled, [aria-pressed=true]) { color: var(--gold) }
.guests li button[aria-pressed=true] { font-weight: 600; text-decoration: none }
.guests li button:disabled { opacity: 1 }
.guests li small { color: var(--faded) }
.guests li b { color: #ec9572; font-weight: 600 }
.guests li b.pleased { color: #6fd3a0 }

:is(.guests, .pours) p { margin: 0; color: var(--faded) }
:is(.guests, .pours) ol { display: grid; gap: 0.4rem; margin: 0; padding: 0 }
.pours li {
  display: grid;
  grid-template-columns: 1.7em 6em auto 1fr;
  align-items: center;
  gap: 0.4rem;
  margin: 0;
  white-space: nowrap;
}
.pours .count { border-radius: 0.4rem; background: var(--place); color: var(--cocoa); font-weight: 600; text-align: center }
.pours b { color: var(--gold); font-weight: 600 }
.pours small { color: var(--faded); text-align: end }

.about { width: 36rem; background: #2e1810; color: var(--cream); font-size: 1.05rem }
.about p { color: inherit }
.about .shortcuts { display: grid; grid-template-columns: repeat(auto-fit, minmax(13rem, 1fr)); column-gap: 2rem }
.about kbd { border-color: #6d4730; color: var(--cream) }
.about :is(h2, h3) { color: var(--gold); font-family: var(--font-heading); outline: none }
.about h2 { font-size: 1.7rem }
.about h3 { font-size: 1.25rem }

/* A hint that wraps mustn't resize the stage under a drag, so room is kept for two lines. */
@media (max-width: 60rem) {
  .controls [role=status] { display: flex; align-items: center; min-height: 2.5em; font-size: 1.05rem }
}

/* On a phone the stage fills the first screen, down to the head's meter, and the rest scrolls. */
@media (max-width: 60rem) and (orientation: portrait), (max-width: 35rem) {
  .app {
    grid-template:
      "header" auto
      "stage" max(var(--least-stage, 20rem), 100svh - 22.8rem)
      "serving" auto
      "controls" auto
      "panel" auto / minmax(0, 1fr);
    height: auto;
  }
  /* At a feast, the heading gives way, and on a short screen the stage, so that all the buttons stay in view. */
  .app:has(.order) > header { padding-block: 0.2rem }
  .app:has(.order) { --least-stage: clamp(10rem, 100svh - 19rem, 20rem) }
  .app > header { padding: 0.7rem 1rem }
  .app > header p { display: none }
  h1 { font-size: 1.55rem }
  h1 em { display: inline; font-size: 1em }
  .controls { gap: 0.35rem 1rem; padding: 0.4rem 1rem 0 }
  .controls .pour { min-width: 5rem }
  .controls .height { min-width: 0 }
  .controls .extras { flex-basis: 100%; justify-content: space-between; gap: 0; margin: 0 }
  .controls .extras button { padding-inline: 0.2rem; font-size: min(1rem, 4vw) }
  .app > aside { padding: 0.5rem 1rem 1rem; overflow: visible }
}

/* Beside the panel, a narrow window leaves little room for the feast's figures and its two buttons. */
@media (35rem < width <= 44rem) and (height > 30rem) and (orientation: landscape) {
  .serving p { min-height: 2.5rem; white-space: normal }
  .serving p span { display: block; white-space: nowrap }
}

@media (max-width: 38rem) and (orientation: landscape) {
  .serving button { min-width: 5rem; padding-inline: 0.7rem }
}

@media (max-height: 30rem) and (width > 35rem) {
  .app {
    grid-template:
      "header stage" auto
      "serving stage" auto
      "panel stage" minmax(0, 1fr)
      "panel controls" auto / 15.5rem minmax(0, 1fr);
  }
  .serving { margin-top: 0.5rem; padding-inline: 0.8rem }
  .serving:has(.order) { margin-top: 0.2rem }
  .app:has(.order) > header { padding-top: 0.2rem }
  .serving p span { display: block }
  .app:has(.order) h1, .app:has(.order) h1 em { display: inline; font-size: 1.1rem }
  .serving button { min-width: 5rem; padding-inline: 0.7rem }
  .app:has(.order) .controls [role=status] { display: flex; font-size: 0.9rem }
  .guests li { font-size: 0.8rem }
  .app > header { padding: 0.7rem 0.8rem 0 }
  .app > header p, .controls [role=status], .controls .height label, .controls svg, .pours small { display: none }
  h1 { font-size: 1.6rem }
  .head strong { font-size: 1.7rem }
  .head em { font-size: 1.05rem }
  .app > aside { gap: 1rem; padding: 0.8rem }
  .controls { gap: 0 0.6rem; padding: 0.3rem 0.3rem 0.3rem 0 }
  .controls .pour { min-width: 4.5rem }
  .controls .height { flex-basis: 8rem; min-width: 0 }
  .controls .extras button { padding-inline: 0.3rem; font-size: 0.85rem }
}
