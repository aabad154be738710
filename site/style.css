@import "stet/look";

@palette { color: #ffd60a; gray: cool }

:root {
  --font-size: 14px;
  --radius: 8px;
  --alarm: #ff5257;
  --idle: #39404c;
  --well: #0d1014;
}

body { background: var(--well) }

/* An element that's given a sensor's --hue can use that sensor's color as --tone. */
.toned { --tone: oklch(77% 0.14 var(--hue)) }

.sensor-name { display: inline-flex; align-items: center; gap: 0.55em; white-space: nowrap }
.sensor-name::before { content: ""; flex: none; width: 0.7em; height: 0.7em; border-radius: 2px; background: var(--tone) }

.app { max-width: 1800px; margin: auto; padding: 0 0.75rem 0.75rem }

main {
  display: grid;
  gap: 0.75rem;
  grid-template: "outline lap advice" auto "outline results results" 1fr / 21rem minmax(0, 1fr) 25rem;
}

.outline { grid-area: outline; position: sticky; top: 0.75rem; height: calc(100dvh - 5.2rem) }
.results { grid-area: results; overflow: hidden }
.too-long { grid-area: 1 / 2 / 3 / 4; padding: 4rem max(1.5rem, 50% - 17rem) }
.too-long p { margin-block: 0.75rem; color: var(--muted-foreground) }

.panel { min-width: 0; border: 1px solid var(--border); border-radius: 12px; background: var(--card) }
.panel > header { padding: 0.75rem 1rem 0.6rem }
.panel > header h2 { margin: 0; font-size: 0.85rem; font-weight: 700; letter-spacing: 0.08em; text-transform: uppercase }
.panel > header p { margin: 0.2rem 0 0; color: var(--muted-foreground); font-size: 0.85rem }
.hint { margin: 0; padding: 1rem; color: var(--muted-foreground) }
.long-menu { max-height: min(34rem, 70vh); overflow-y: auto }

/* These restyle Stet's data table. */
.results table { font-variant-numeric: tabular-nums }
.results :is(td, th) { height: 2.3rem; padding-block: 0; padding-inline: 0.5rem; vertical-align: middle }
.results :is(td, th):first-child { padding-left: 1rem }
.results :is(td, th):last-child { padding-right: 1rem }
.results tr:has([aria-pressed="true"]) { --row-background: var(--secondary) }
.results > header { display: flex; flex-wrap: wrap; align-items: center; justify-content: space-between; gap: 0.5rem; padding-block: 0; border-bottom: 1px solid var(--border) }
.results [role="tablist"] { border: 0; box-shadow: none }
.results [role="tabpanel"] { margin: 0; padding: 0 }
.sequence { max-height: 32rem }
.app > .alert { margin-bottom: 0.75rem }
