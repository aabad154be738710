.outline { display: flex; flex-direction: column }
.link-row { display: flex; align-items: center; gap: 0.5rem; width: auto; margin: 0.4rem 0.5rem 0; padding: 0.35rem 0.5rem; border-radius: 6px; font-weight: 650 }
.link-row[aria-pressed="true"] { background: var(--secondary) }
.link-row small { margin-left: auto; font-weight: 400 }
.entries { flex: 1; min-height: 0; margin: 0.2rem 0.5rem 0.5rem }
.entry { display: flex; flex: 1; align-items: center; gap: 0.5rem; min-width: 0; white-space: nowrap }
.entry b, .entry .sensor-name { min-width: 0; overflow: hidden; text-overflow: ellipsis }
small, .share, .idle { color: var(--muted-foreground) }
.idle { --tone: var(--idle); font-style: italic }
.share { margin-left: auto; font-size: 0.85rem; font-variant-numeric: tabular-nums }
.failing { display: flex; color: var(--destructive) }

/* The entries that hand down the slot that the car is in. */
.share { padding: 0 0.35rem; border-radius: 4px }
.has-turn { background: var(--primary); color: var(--primary-foreground); font-weight: 700 }

/* The entries that the suggestion under the pointer speaks of. */
.marked { border-radius: 3px; outline: 1.5px dashed var(--primary); outline-offset: -1.5px }
