@import "stet/look";

@palette { color: #ffd60a; gray: cool }

:root {
  --font-size: 14px;
  --radius: 8px;
  --alarm: #ff5257;
  --idle: #39404c;
  --well: #0d1014;
}

body { background: var(--well) }

/* An element that's given a sensor's --hue can use that sensor's color as --tone. */
.toned { --tone: oklch(77% 0.14 var(--hue)) }

.sensor-name { display: inline-flex; align-items: center; gap: 0.55em; white-space: nowrap }
.sensor-name::before { content: ""; flex: none; width: 0.7em; height: 0.7em; border-radius: 2px; background: var(--tone) }

.panel { min-width: 0; border: 1px solid var(--border); border-radius: 12px; background: var(--card) }

.channels { font-variant-numeric: tabular-nums }
.channels .lane-cell { width: 100% }
