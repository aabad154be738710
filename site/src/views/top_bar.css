.top { display: flex; flex-wrap: wrap; align-items: center; gap: 0.6rem 0.9rem; padding: 0.7rem 0.25rem }
hgroup { flex: 1 1 19rem; gap: 0 }
h1 { margin: 0; font-size: 1.3rem; font-style: italic; font-weight: 800; letter-spacing: 0.01em; line-height: 1.2; text-transform: uppercase }
hgroup p { margin: 0; color: var(--muted-foreground); font-size: 0.85rem }
.flag { width: 36px; height: 36px; margin-left: 4px; background: repeating-conic-gradient(var(--primary) 0 25%, transparent 0 50%) 0 0 / 18px 18px; transform: skewX(-12deg) }
.controls { display: flex; flex-wrap: wrap; align-items: center; gap: 0.4rem }
.link { display: flex; align-items: center; gap: 0.4rem; margin-right: 0.5rem; color: var(--muted-foreground); font-weight: 400 }

@media (width < 760px) {
  hgroup { flex-basis: calc(100% - 4rem) }
  .controls { flex: 1; justify-content: space-between }
}
