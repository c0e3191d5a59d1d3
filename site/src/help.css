.help { width: min(520px, 100vw - 24px); max-width: none }

ul { display: grid; gap: 10px; margin: 0 0 14px; padding-left: 1.2em; line-height: 1.45 }
li { margin: 0 }
li::marker { color: var(--cranberry) }
