.lane { display: block; width: 100%; height: 22px; border-radius: 3px; background: var(--well) }
path { vector-effect: non-scaling-stroke }

/* The outline keeps a reading visible when a slot is narrower than a pixel. */
.readings { fill: var(--tone); stroke: var(--tone); stroke-width: 0.6 }
.late { stroke: var(--alarm); stroke-width: 22; opacity: 0.24 }
.longest { stroke: var(--foreground); stroke-width: 2 }
.longest.missed { stroke: var(--alarm) }
.playhead { stroke: var(--primary); stroke-width: 1.5 }
