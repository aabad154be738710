.lap { grid-area: lap; display: flex; flex-direction: column; background: radial-gradient(ellipse at 50% 50%, #1a2524, var(--card) 70%) }
header { display: grid; grid-template-columns: 1fr auto; align-items: start; gap: 0 1rem }
hgroup { gap: 0 }
.lap header .score { margin: 0; padding: 0.2rem 0.8rem; border-radius: 1rem; background: var(--destructive-soft); color: var(--destructive); font-size: 1rem; font-weight: 700; white-space: nowrap }
.lap header .score.clear { background: var(--success-soft); color: var(--success) }
.lap header .size-note { grid-column: 1 / -1; color: var(--foreground); text-align: right }
.lap header .size-note.unfit { color: var(--warning) }

.lap > svg { flex: 1; width: 100%; max-height: 24rem; padding: 0 0.75rem }
.asphalt, .slots, .silence { fill: none; stroke-linejoin: round }
.asphalt { stroke: #07090b; stroke-width: 27 }
.slots { stroke: var(--tone); stroke-width: 11; opacity: 0.72; cursor: pointer; transition: stroke-width 0.15s, opacity 0.15s }
.slots:hover, .slots.picked { opacity: 1 }
.slots.picked { stroke-width: 23 }
.slots.idle { stroke: var(--idle); stroke-width: 4; opacity: 1; cursor: auto }
.silence { stroke: #f2f4f7; stroke-width: 35 }
.silence.overdue { stroke: var(--alarm); filter: drop-shadow(0 0 6px var(--alarm)) }
.car, .start { pointer-events: none }

text { fill: var(--muted-foreground); font-size: 14px; text-anchor: middle }
.who { fill: var(--tone); font-size: 18px; font-weight: 700 }
.figure { fill: var(--foreground); font-size: 52px; font-style: italic; font-weight: 800 }
.figure.missed { fill: var(--alarm) }
.where { font-size: 12px }

footer { display: flex; flex-wrap: wrap; align-items: center; gap: 0.4rem 0.9rem; padding: 0.4rem 1rem 0.7rem }
footer button { min-width: 5.5rem }
footer input { flex: 1 1 8rem; width: auto }
.on-air { flex: 1 1 17rem; min-width: 0; margin: 0; overflow: hidden; font-variant-numeric: tabular-nums; text-overflow: ellipsis; white-space: nowrap }
.on-air b { color: var(--primary) }

/* The drawing shrinks on a phone, so its words have to grow. */
@media (width < 520px) {
  text, .where { font-size: 17px }
  .who { font-size: 24px }
}
