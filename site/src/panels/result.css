.result {
  position: absolute;
  inset: auto 0 5%;
  display: grid;
  grid-template-columns: auto auto;
  align-items: center;
  gap: 0 16px;
  width: fit-content;
  max-width: 92%;
  margin: auto;
  padding: 12px 24px;
  border: 3px solid #fff;
  border-radius: 16px;
  box-shadow: 0 8px 24px #0005;
  color: #fff;
}

.at-top { inset: 5% 0 auto }
.won-by-team { background: var(--team) }
.won-by-defense { background: #a3271b }
.won-by-dog { background: #ffc857; color: #432605 }

.result > :global(svg) { grid-row: span 2; width: 3em; height: 3em }
h2 { display: flex; align-items: center; gap: 0.4em; margin: 0; font-size: 2.1em; line-height: 1.1 }
p { grid-column: 2; margin: 0 }
button { grid-area: 1 / 3 / span 2; background: #fff; color: var(--ink); font-size: 1em }

@media (prefers-reduced-motion: no-preference) {
  .result { animation: pop 0.4s cubic-bezier(0.3, 1.7, 0.5, 1) }
}

@keyframes pop { from { scale: 0.5; rotate: -6deg; opacity: 0 } }

@media (max-width: 600px) {
  .result { gap: 0 10px; padding: 6px 12px; font-size: 0.75rem }
}
