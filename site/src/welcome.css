main { display: grid; grid-template-columns: repeat(auto-fit, minmax(min(20rem, 100%), 1fr)); gap: 2rem 4rem; place-content: center; align-items: center; max-width: 58rem; min-height: 100dvh; margin-inline: auto; padding: 1.5rem }
.cover { display: grid; gap: 1rem }
h1 { margin: 0; font-size: clamp(1.75rem, 5vw, 2.75rem); line-height: 1.1 }
p { margin: 0; font-size: 1.0625rem; color: var(--muted-foreground) }
svg { width: clamp(5rem, 16vw, 12rem); fill: var(--background); stroke: var(--primary-text); stroke-width: 2 }
.part { fill: var(--selected) }
.guide { fill: none; stroke-width: 0.75; stroke-dasharray: 10 3 2 3 }
