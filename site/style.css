@import "stet/look";

@palette { color: #ffd60a; gray: cool }

:root {
  --font-size: 14px;
  --radius: 8px;
  --alarm: #ff5257;
  --idle: #39404c;
  --well: #0d1014;
}

body { background: var(--well) }

/* An element that's given a sensor's --hue can use that sensor's color as --tone. */
.toned { --tone: oklch(77% 0.14 var(--hue)) }

.sensor-name { display: inline-block; max-width: 100%; overflow: hidden; text-overflow: ellipsis; vertical-align: bottom; white-space: nowrap }
.sensor-name::before { content: ""; display: inline-block; width: 0.7em; height: 0.7em; margin-right: 0.55em; border-radius: 2px; background: var(--tone) }

.app { max-width: 1800px; margin: auto; padding: 0 0.75rem 0.75rem }

main {
  display: grid;
  gap: 0.75rem;
  grid-template: "outline lap advice" auto "outline results results" 1fr / clamp(18.5rem, 22vw, 23rem) minmax(0, 1fr) clamp(22rem, 28vw, 30rem);
}

.outline { grid-area: outline; position: sticky; top: 0.75rem; height: calc(100dvh - 5.2rem) }
.results { grid-area: results; overflow: hidden }
.too-long { grid-area: lap; padding: 2rem max(1.5rem, 50% - 17rem) }
.too-long p { margin-block: 0.75rem; color: var(--muted-foreground) }

.panel { min-width: 0; border: 1px solid var(--border); border-radius: 12px; background: var(--card) }
.panel > header { padding: 0.75rem 1rem 0.6rem }
.panel > header h2 { margin: 0; font-size: 0.85rem; font-weight: 700; letter-spacing: 0.08em; text-transform: uppercase }
.panel > header p { margin: 0.2rem 0 0; color: var(--muted-foreground); font-size: 0.85rem }
.hint { margin: 0; padding: 1rem; color: var(--muted-foreground) }
.add-menu { --popover-width: min(24rem, 100vw - 1rem) }
.add-menu input { width: 100%; margin-bottom: 0.3rem }
.add-menu [role="listbox"] { max-height: min(30rem, 55vh); overflow-y: auto }

/* Delete acts on this row, so it's marked even if a click on its arrow put the focus there. */
.entries:focus .is-current:not([aria-selected="true"]) { outline: 2px solid var(--ring); outline-offset: -2px }

/* These restyle Stet's data table. A column widens to fit its cells, except for Channels' names. */
.results table { table-layout: auto; min-width: 0 !important; font-variant-numeric: tabular-nums }
.results :is(td, th) { height: 2.3rem; padding-block: 0; padding-inline: 0.5rem; vertical-align: middle }
.results td:not(:has([data-field="name"])) { max-width: none }
.results :is(td, th):first-child { padding-left: 1rem }
.results :is(td, th):last-child { padding-right: 1rem }
.results tr:has([aria-pressed="true"]) { --row-background: var(--secondary) }
.results > header { display: flex; flex-wrap: wrap; align-items: center; justify-content: space-between; gap: 0.5rem; padding-block: 0; border-bottom: 1px solid var(--border) }
.results [role="tablist"] { border: 0; box-shadow: none }
.results [role="tabpanel"] { margin: 0; padding: 0 }
.sequence { max-height: 32rem; margin-inline: 0; padding-inline: 0 }
.app > .alert { margin-bottom: 0.75rem }

/* With nothing measured, the table is narrow enough to stay beside the outline. */
@media (width >= 760px) {
  main:has(.too-long) { grid-template: "outline lap" auto "outline results" 1fr / clamp(18.5rem, 22vw, 23rem) minmax(0, 1fr) }
}

/* The table no longer fits beside the outline. A touch screen's larger font takes more room. */
@media (width < 1350px), (pointer: coarse) and (width < 1440px) {
  main { grid-template-areas: "outline lap advice" "results results results" }
  .outline { position: static; height: auto; min-height: 32rem; contain: size }
}

@media (width < 1260px) {
  main { grid-template: "outline lap" auto "outline advice" 1fr "results results" auto / 19rem minmax(0, 1fr) }
}

@media (width < 760px) {
  .app { padding-inline: 0.5rem }
  main { grid-template: "lap" "advice" "outline" "results" / minmax(0, 1fr) }
  .outline { min-height: 0; max-height: 85dvh; contain: none }
  .too-long { padding-block: 1.5rem }
}

/* On a narrow screen each channel is a card, with its needs beside its figures and its lane below. */
@media (width < 1020px), (pointer: coarse) and (width < 1100px) {
  .channels :is(colgroup, thead) { display: none }
  .channels :is(table, tbody) { display: block; width: auto !important }
  .channels tr:has([data-field]) { display: grid; grid-template-columns: minmax(0, 1fr) 7.5rem 2rem; gap: 0.2rem 0.5rem; align-items: center; padding: 0.6rem 1rem; border-bottom: 1px solid var(--border); background: var(--row-background) }
  .results .channels td:has([data-field]) { width: auto !important; max-width: none !important; height: auto; padding: 0; overflow: visible; border: 0; background: none; text-align: left }
  .channels td:has([data-field="actions"]) { grid-area: 1 / 3 }
  .channels td:has([data-field="passes"]) { grid-area: 1 / 2 }
  .channels td:has([data-field="lane"]) { grid-column: 1 / -1 }
  .channels td:has([data-field="share"]) { grid-column: 2 / -1 }
  .channels td:has([data-field="min_rate"], [data-field="max_gap"]) { grid-column: 2 / -1 }
  .channels td:has([data-field="channel"]) { grid-area: 2 / 1 }
  .channels [data-field="gap"] { white-space: normal }
  .channels [data-field]::before { color: var(--muted-foreground) }
  .channels [data-field="channel"]::before { content: "Channel " }
  .channels [data-field="share"]::before { content: "Share " }
  .channels [data-field="rate"]::before { content: "Rate " }
  .channels [data-field="gap"]::before { content: "Longest gap " }
}
