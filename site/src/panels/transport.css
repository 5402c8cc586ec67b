.transport { display: flex; flex-wrap: wrap; align-items: center; gap: 8px 12px }
.go { min-width: 10rem; min-height: 2.6rem; font-size: 1rem }
.timeline { display: flex; flex: 1 1 10rem; align-items: center; gap: 12px }
.timeline input { flex: 1; width: 0 }
.clock { min-width: 3.4em; font-weight: 600; font-variant-numeric: tabular-nums; white-space: nowrap }

@media (max-width: 600px) {
  .transport { gap: 8px }
  .go { flex: 1; min-width: 8.4rem; padding-inline: 8px; font-size: 0.9rem }
  .timeline { order: 1; flex-basis: 100% }
}
