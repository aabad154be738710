.replace { width: min(34rem, 100vw - 2rem); max-width: none }
