.actions { --gap: 0.5rem; padding-block: 0.3rem }
.actions p { margin: 0 }
