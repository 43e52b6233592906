.question { width: min(31rem, 100vw - 2rem); max-width: none }
