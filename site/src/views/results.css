.actions { --gap: 0.5rem; padding-block: 0.3rem }
.actions p { margin: 0 }
input { width: 10rem; height: 1.9rem; min-height: 0; padding-block: 0 }
