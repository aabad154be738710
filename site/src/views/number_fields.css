input { color: var(--foreground); text-align: right }
.amount { width: 4rem; height: 1.75rem; min-height: 0; padding: 0 0.3rem; border-color: var(--border) }
.speed { width: 5.2rem; font-weight: 650 }
.size { width: 5.2rem }
