@import "stet/look";

@palette { color: #e0a048; gray: warm }

:root {
  --font-heading: "Iowan Old Style", "Palatino Linotype", Palatino, Georgia, "Liberation Serif", serif;
  --radius: 10px;
  --cocoa: #24120b;
  --cream: #f6e6c2;
  --faded: #c4a583;
  --gold: #eeb45c;
}

body { background: var(--cocoa) }

.app {
  display: grid;
  grid-template:
    "header stage" auto
    "panel stage" minmax(0, 1fr)
    "panel controls" auto / 21rem minmax(0, 1fr);
  height: 100dvh;
  background: var(--cocoa);
  color: var(--cream);
}

.app > header { grid-area: header; padding: 1.5rem 1.5rem 0 }
.app > header p { margin: 0.6rem 0 0; color: var(--faded) }
h1 { margin: 0; font-size: 2.5rem; font-weight: 600; line-height: 1 }
h1 em { display: block; color: var(--gold); font-size: 0.72em; font-weight: 400; line-height: 1.2 }

.stage { grid-area: stage; position: relative; overflow: hidden; background: #f0d9aa }
.stage canvas { position: absolute; inset: 0; width: 100%; height: 100% }
#jars { touch-action: none; user-select: none; -webkit-tap-highlight-color: transparent }
#jars.grab { cursor: grab }
#jars.grabbing { cursor: grabbing }

.controls {
  grid-area: controls;
  display: flex;
  flex-wrap: wrap;
  align-items: center;
  gap: 0.6rem 1.5rem;
  padding: 0.8rem 1.25rem 0.8rem 0;
}
.controls .pour { min-width: 7.5rem; height: 2.75rem; font-size: 1.1rem; font-weight: 600 }
.controls .height { display: flex; flex: 1 1 11rem; align-items: center; gap: 0.7rem; max-width: 26rem }
.controls .height input { flex: 1; min-width: 0 }
.controls .height span { min-width: 3.4rem; font-variant-numeric: tabular-nums; white-space: nowrap }
.controls .extras { display: flex; gap: 0.25rem; margin-inline-start: auto }
