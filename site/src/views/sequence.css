.slot { display: block; width: 100%; padding: 0.2rem 0.5rem; border-radius: 4px; color: var(--muted-foreground); text-align: left; white-space: nowrap }

/* There's room for the last slot's number, so that the columns don't widen as they're scrolled. */
.slot small { display: inline-block; min-width: calc(var(--digits) * 1ch + 0.6em); white-space: pre; opacity: 0.8; color: inherit }
.toned { background: color-mix(in oklab, var(--tone) 14%, transparent); color: var(--tone) }
.picked { background: var(--tone); color: #000 }
.slot[aria-current="true"] { box-shadow: 0 0 0 2px var(--primary) }
