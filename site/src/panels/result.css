.result {
  display: grid;
  grid-template-columns: auto 1fr auto;
  align-items: center;
  gap: 2px 12px;
  padding: 10px 14px;
  border-radius: 14px;
  color: #fff;
}

.won-by-team { background: var(--team) }
.won-by-defense { background: #a3271b }
.won-by-dog { background: #ffc857; color: #432605 }

.result > :global(svg) { grid-row: span 2; width: 2.6em; height: 2.6em }
h2 { display: flex; align-items: center; gap: 0.4em; margin: 0; font-size: 1.5em; line-height: 1.1 }
p { grid-column: 2 / -1; margin: 0 }
button { grid-area: 1 / 3; background: #fff; color: var(--ink); font-size: 1em }

/* It grows to its size and no further, so as never to reach the field. */
@media (prefers-reduced-motion: no-preference) {
  .result { animation: pop 0.3s ease-out }
}

@keyframes pop { from { scale: 0.6; opacity: 0 } }

@media (max-width: 600px) {
  .result { gap: 0 10px; padding: 6px 12px; font-size: 0.75rem }
}
