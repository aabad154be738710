/* The middle scrolls, so that the buttons stay in view, and above any toast, however long the list is. */
.import { --code-max-height: 8rem; display: flex; flex-direction: column; width: min(48rem, 100vw - 2rem); max-width: none; max-height: max(26rem, 100dvh - 11rem) }
.body { --gap: 0.75rem; min-height: 0; margin: 0 -0.25rem; padding: 0 0.25rem 0.75rem; overflow-y: auto }
.body p { margin: 0 }
textarea { width: 100%; min-height: 5.5rem; max-height: 9rem; font-family: var(--font-mono); font-size: 0.85rem; white-space: pre; text-overflow: clip }
.faults { display: grid; gap: 0.4rem; margin: 0; padding: 0; list-style: none }
footer { display: flex; justify-content: end; gap: 0.5rem; margin-top: 0; padding-top: 1rem; border-top: 1px solid var(--border) }
