.commentary { flex: 1 0 auto }
ol { margin: 0; padding: 0; list-style: none }
.entries { flex: 1 0 auto; margin: 0 -6px; overflow-y: auto }

.entry { position: relative; margin: 0 0 4px; padding: 6px 8px; border-radius: 8px }
.entry:hover { background: var(--secondary) }
.entry[aria-current="true"] { background: var(--selected) }
.entry button { display: flex; align-items: center; gap: 8px; width: 100%; text-align: left }

/* This stretches the button over its whole entry. */
.entry button::after { content: ""; position: absolute; inset: 0 }

.time { flex: 0 0 2.9rem; color: var(--muted-foreground); font-variant-numeric: tabular-nums }
.title { flex: 1; font-weight: 600 }
.about-dog { color: var(--warning) }
.about-dog .title { font-weight: 400 }

.verdict { display: grid; grid-template-columns: auto 1fr auto; gap: 0 8px; margin: 5px 0 0 1.65rem }
.verdict small { grid-column: 2 / -1; color: var(--muted-foreground) }
.refused .rank { background: var(--defense) }
.refused b { color: var(--destructive) }
.chosen b { color: var(--primary-text) }
.not_needed { color: var(--muted-foreground) }
.not_needed .rank { background: #73706a }
.not_needed b { font-weight: 400 }
