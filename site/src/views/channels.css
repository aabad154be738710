.budget { display: flex; flex-wrap: wrap; align-items: center; gap: 0.4rem 1rem; padding: 0.7rem 1rem; border-top: 1px solid var(--border) }
.budget p { margin: 0; color: var(--muted-foreground); font-size: 0.85rem; font-variant-numeric: tabular-nums }
.shares { display: flex; flex: 1 1 16rem; gap: 2px; height: 10px; border-radius: 5px; overflow: hidden }
.shares i { flex-basis: 0; background: var(--tone); transition: flex-grow 0.3s }
.shares .idle { background: var(--idle) }
.missed { color: var(--destructive); font-weight: 650 }
.need { display: flex; align-items: center; gap: 0.25rem; color: var(--muted-foreground); font-weight: 400 }
