.tally { margin: 0; font-weight: 650 }
h3 { margin: 0.25rem 0 -0.4rem; color: var(--muted-foreground); font-size: 0.85rem }
h3.danger { color: var(--destructive) }
ul { margin: 0; padding: 0; list-style: none }
.missing { display: flex; flex-wrap: wrap; gap: 0.3rem 1.2rem }
.line { display: grid; grid-template-columns: minmax(0, 1fr) 6rem minmax(0, 1.3fr) 11.5rem; gap: 0.1rem 0.75rem; align-items: center; padding-block: 0.3rem; border-bottom: 1px solid var(--border); font-variant-numeric: tabular-nums }
.verdicts { text-align: right; white-space: nowrap }

@media (width < 760px) {
  .line { grid-template-columns: minmax(0, 1fr) auto }
  .line > :nth-child(2) { text-align: right }
}
