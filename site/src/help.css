.help { width: min(44rem, 100vw - 2rem); max-width: none }
li + li { margin-top: 0.3rem }
