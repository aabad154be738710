.tools { display: flex; flex-wrap: wrap; align-items: center; justify-content: space-between; gap: 2px; padding: 0.4rem 0.75rem; border-block: 1px solid var(--border) }
.menu-title { margin: 0; padding: 0.3rem 0.6rem; color: var(--muted-foreground); font-size: 0.85rem }
