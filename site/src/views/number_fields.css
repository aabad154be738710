input { color: var(--foreground); text-align: right }

/* The widest need is 600000.0, and a touch screen has a larger font. */
.amount { flex: none; width: calc(7.5ch + 0.6rem + 4px); height: 1.75rem; min-height: 0; padding: 0 0.3rem; border-color: var(--border) }
.speed { width: 5.2rem; font-weight: 650 }
.size { width: 5.2rem }
