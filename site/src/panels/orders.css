.panel { padding-top: 2px }
.team { gap: 0 }
.team :global([role="tab"]) { flex: 1; justify-content: center; font-size: 1rem; font-weight: 700 }
.team :global([aria-selected="true"]) { border-color: var(--primary-text); color: var(--primary-text) }

.orders { display: flex; flex-direction: column; gap: 6px; padding: 0 }
h3 { font: 700 0.95rem var(--font-sans) }
h3 small { margin-left: 4px; font-weight: 400 }
.orders h3:not(:first-child) { margin-top: 6px }

.leg {
  display: flex;
  flex-wrap: wrap;
  align-items: center;
  gap: 2px 6px;
  padding: 6px 6px 6px 10px;
  border: 1px solid var(--border);
  border-radius: 8px;
}

.summary, .name { flex: 1 }

.delay { display: flex; align-items: center; gap: 10px; width: 100%; white-space: nowrap }
.delay input { flex: 1; min-width: 0 }
.delay b { padding-right: 4px; font-variant-numeric: tabular-nums }

.passes { gap: 4px; min-height: 0 }
.passes :global(li) { padding: 2px 6px }
.pass { display: flex; flex: 1; align-items: center; gap: 8px }
