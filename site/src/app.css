/* The field is as large as the window's height allows, with the panel beside it. */
main {
  --panel-width: 380px;
  --own-row: 0px;
  --field-width: max(560px, (100dvh - 205px - var(--own-row)) * var(--field-shape));
  max-width: calc(var(--field-width) + var(--panel-width) + 60px);
  margin: 0 auto;
  padding: 12px 20px;
}

.has-own { --own-row: 38px }

header { display: flex; align-items: center; gap: 4px 14px }
h1 { display: flex; align-items: center; gap: 8px; margin: 0; font-size: 1.55rem; white-space: nowrap }
h1 :global(svg) { width: 1.2em; height: 1.2em; color: #c47f0e }
.tagline { margin: 0 }

.board { display: grid; grid-template-columns: minmax(0, 1fr) var(--panel-width); gap: 20px; padding: 0 }
.stage, aside { display: flex; flex-direction: column; gap: 10px; min-width: 0 }
.outcome:empty { position: absolute }

/* The play-by-play has what's left of the window. If that's too little to read, the page scrolls. */
@media (min-width: 901px) {
  aside.replaying { align-self: start; min-height: max(480px, 100dvh - 112px - var(--own-row)) }
  aside :global(.entries) { height: max(150px, 9rem) }
}

@media (max-width: 1100px) {
  .tagline { display: none }
}

@media (max-width: 900px) {
  main { max-width: 720px; padding: 10px }
  h1 { font-size: 1.15rem }
  .board { grid-template-columns: minmax(0, 1fr); gap: 10px }

  /* The briefing goes above the field, so that the orders are just below it. The result goes
     under the replay's controls, so that it doesn't move them as it comes and goes. */
  .stage, aside { display: contents }
  aside :global(.briefing) { order: -3 }
  .stage :global(:is(.field, .transport)) { order: -2 }
  .outcome { order: -1; scroll-margin: 8px }
}

@media (max-width: 600px) {
  header { gap: 0 }
}
