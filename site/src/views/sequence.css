.slot { display: block; width: 100%; padding: 0.2rem 0.5rem; overflow: hidden; border-radius: 4px; color: var(--muted-foreground); text-align: left; text-overflow: ellipsis; white-space: nowrap }
.slot small { display: inline-block; min-width: 1.9em; white-space: pre; opacity: 0.8; color: inherit }
.toned { background: color-mix(in oklab, var(--tone) 14%, transparent); color: var(--tone) }
.picked { background: var(--tone); color: #000 }
.slot[aria-current="true"] { box-shadow: 0 0 0 2px var(--primary) }
