.advice { grid-area: advice; display: flex; flex-direction: column }
ul { flex: 1; min-height: 0; margin: 0; padding: 0; overflow-y: auto; list-style: none; outline: none }
p { margin: 0 }

.step { display: grid; grid-template-columns: 1fr auto; align-items: start; gap: 0.2rem 0.6rem; margin: 0; padding: 0.55rem 1rem; border-top: 1px solid var(--border) }
.step:hover { background: var(--muted) }
.instruction { font-size: 0.93rem; line-height: 1.35 }
.kind { font-size: 0.75rem; letter-spacing: 0.06em; text-transform: uppercase }
.spacing { color: #6cc7ff }
.promotion { color: var(--primary) }
.demotion { color: #d0a8ff }

.effects { grid-column: 1 / -1; color: var(--muted-foreground); font-size: 0.82rem; font-variant-numeric: tabular-nums }
.effects .sensor-name { margin-right: 0.2em; color: var(--foreground) }
.change { display: inline-block }
.mended { color: var(--success) }
.finished { display: grid; height: 80%; min-height: 6rem; place-content: center; justify-items: center; gap: 0.5rem; color: var(--success); font-size: 1.2rem }

footer { display: flex; flex-wrap: wrap; gap: 0.5rem; padding: 0.55rem 1rem; border-top: 1px solid var(--border) }
footer:not(:has(button)) { display: none }

/* Beside the lap, the list scrolls and the lap sets the height. */
@media (min-width: 1260px) { .advice { contain: size } }
