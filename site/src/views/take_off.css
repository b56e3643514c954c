.take-off { width: min(30rem, 100vw - 1.5rem); max-width: none }
.result { font-size: 1.15rem; font-weight: 600 }
