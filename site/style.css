@import "stet/look";

@palette { color: #2456d6; gray: warm }

:root {
  --radius: 10px;
  --font-heading: "Iowan Old Style", "Palatino Linotype", Georgia, serif;
  --paper: light-dark(#f7f3e8, #171a15);
  --team: #2456d6;
  --defense: #cf3526;
  --dog: #f0a92b;
  --team-ground: #9dbcff;
  --defense-ground: #ff8f9e;
  --dog-ground: #ffdc73;
  --ink: #20291c;
}

html, body { background: var(--paper) }

svg text {
  text-anchor: middle;
  translate: 0 0.35em;
  text-rendering: geometricPrecision;
  font-weight: 700;
}
