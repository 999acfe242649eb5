span { display: inline-flex; gap: 0.1em }
i { display: flex; color: #ffffff45 }
i :global(svg) { width: 1em; height: 1em }
.earned { color: var(--gold) }
.earned :global(svg) { fill: currentColor }
