@import "stet/look";

@palette { color: #e0a048; gray: warm }

:root {
  --font-heading: "Iowan Old Style", "Palatino Linotype", Palatino, Georgia, "Liberation Serif", serif;
  --radius: 10px;
  --cocoa: #24120b;
  --cream: #f6e6c2;
  --faded: #c4a583;
  --gold: #eeb45c;
}

body { background: var(--cocoa) }

.app {
  display: grid;
  grid-template:
    "header stage" auto
    "panel stage" minmax(0, 1fr)
    "panel controls" auto / 21rem minmax(0, 1fr);
  height: 100dvh;
  background: var(--cocoa);
  color: var(--cream);
}

.app > header { grid-area: header; padding: 1.5rem 1.5rem 0 }
.app > header p { margin: 0.6rem 0 0; color: var(--faded) }
h1 { margin: 0; font-size: 2.5rem; font-weight: 600; line-height: 1 }
h1 em { display: block; color: var(--gold); font-size: 0.72em; font-weight: 400; line-height: 1.2 }

.stage { grid-area: stage; position: relative; overflow: hidden; background: #f0d9aa }
.stage canvas { position: absolute; inset: 0; width: 100%; height: 100% }
#jars { touch-action: none; user-select: none; -webkit-tap-highlight-color: transparent }
#jars.grab { cursor: grab }
#jars.grabbing { cursor: grabbing }
