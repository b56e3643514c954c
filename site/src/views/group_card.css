.group { display: grid; grid-template-columns: minmax(0, 2fr) minmax(0, 3fr); align-items: center; gap: 0.75rem; padding: 1rem }
.about { --gap: 0.4rem }
ol { margin: 0; padding-inline-start: 1.5rem; font-size: 0.875rem }

svg { width: 100% }
polygon { fill: var(--color); stroke: var(--color); stroke-width: 38; stroke-linejoin: round; opacity: 0.25 }
circle { fill: var(--card); stroke: var(--color); stroke-width: 3 }
text { fill: var(--foreground); font-size: 12px; font-weight: 700; text-anchor: middle; dominant-baseline: central }
.arrow { fill: none; stroke: var(--foreground); stroke-width: 1.6; stroke-linecap: round; stroke-linejoin: round }
