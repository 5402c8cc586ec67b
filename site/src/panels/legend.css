.legend { display: flex; flex-wrap: wrap; gap: 4px 18px; color: var(--muted-foreground) }
span { display: inline-flex; align-items: center; gap: 6px }
.share { min-width: 8.2em; font-variant-numeric: tabular-nums }

i { width: 16px; height: 16px; border-radius: 4px }
.team { background: var(--team-ground) }
.defense { background: var(--defense-ground) }
.dog { background: var(--dog-ground) }
.zone-key { border: 1.5px dashed var(--defense); border-radius: 50% }
.marking-key { height: 4px; background: var(--defense) }

.second-key {
  border: 1px solid;
  border-radius: 50%;
  background: #fff;
  color: var(--team);
  font: 700 10px / 14px var(--font-sans);
  text-align: center;
}
