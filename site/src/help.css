.help { width: min(36rem, 100vw - 1.5rem); max-width: none }
header { display: flex; align-items: center; justify-content: space-between }
h2 { margin: 0; font-size: 1.6rem }
h3 { margin: 1rem 0 0 }
p, li { margin: 0.6rem 0 }
ol { margin: 0; padding-inline-start: 1.4rem }
b { color: var(--gold) }
