figure { margin: 0; --floor: light-dark(#fbf1dd, #2c2520); --wood: light-dark(#c9a77c, #77604a) }

/* The height is fixed, so that a preview doesn't move the buttons below it during a click. */
svg { display: block; width: 100%; height: 16rem }

.walls { fill: var(--floor); stroke: var(--wood); stroke-width: 2.5 }
.door { fill: var(--floor) }
.dol-table { fill: #7a4732 }
.dish { fill: var(--color); stroke: #fffaf0 }
.dining-table { fill: var(--wood); opacity: 0.45 }
.seat { fill: var(--card); stroke: var(--wood) }

.guest, .maybe { transition: translate 0.5s ease }
.guest circle { fill: var(--color) }
.maybe .ring { fill: var(--card); stroke: var(--color); stroke-width: 1.6; stroke-dasharray: 3 2 }
.maybe .core { fill: var(--color); opacity: 0.3 }

figcaption { margin-top: 0.3rem; display: flex; justify-content: center; gap: 1rem; color: var(--muted-foreground); font-size: 0.78rem }
.key { display: flex; align-items: center; gap: 0.3rem }
.key::before { content: ""; width: 0.75rem; height: 0.75rem; border: 1px solid; border-radius: 50% }
.filled::before { background: currentColor }
.dashed::before { border-style: dashed }

@media (prefers-reduced-motion) {
  .guest, .maybe { transition: none }
}
