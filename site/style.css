@import "stet/look";

@palette { color: #2456d6; gray: warm }

:root {
  --radius: 10px;
  --font-heading: "Iowan Old Style", "Palatino Linotype", Georgia, serif;
  --paper: light-dark(#f7f3e8, #171a15);
  --team: #2456d6;
  --defense: #cf3526;
  --dog: #f0a92b;
  --team-ground: #9dbcff;
  --defense-ground: #ff8f9e;
  --dog-ground: #ffdc73;
  --lane: #16338a;
  --ink: #20291c;

  /* The field's width over its height. It's the pitch, 44 by 30 m, with the grass around it that
     src/field/shapes.stet gives. */
  --field-shape: calc(47.2 / 34.8);
}

html, body { background: var(--paper) }

svg text {
  text-anchor: middle;
  translate: 0 0.35em;
  text-rendering: geometricPrecision;
  font-weight: 700;
}

.panel {
  display: flex;
  flex-direction: column;
  gap: 8px;
  padding: 12px 16px;
  border: 1px solid var(--border);
  border-radius: 14px;
  background: var(--card);
}

.panel :is(h2, h3, p) { margin: 0 }
.panel h2 { font-size: 1.2rem }

/* A pass's place on its list. */
.rank {
  display: inline-grid;
  flex: none;
  place-items: center;
  width: 1.25rem;
  height: 1.25rem;
  border-radius: 5px;
  background: var(--lane);
  color: #fff;
  font-size: 0.75rem;
  font-weight: 700;
}

/* On a phone, the things on the field are enlarged so that they can be read and touched. */
@media (max-width: 600px), (max-height: 440px) {
  .figure { scale: 1.45 }
}
