.queue { display: grid; gap: 0.75rem; padding: 0; list-style: none }
li { display: flex; flex-wrap: wrap; gap: 1rem 2.5rem; margin: 0 }
.about { flex: 999 1 22rem; display: grid; gap: 0.625rem; align-content: start; min-width: 0; overflow-wrap: anywhere }
.decision { flex: 1 1 17rem; display: grid; gap: 0.75rem; align-content: start }
.factors { display: grid; grid-template-columns: 1fr 1fr; gap: 0.5rem }
.factors :global(dt) { color: var(--muted-foreground) }
.factors :global(dd) { margin: 0; font-size: 1.375rem; font-weight: 600; font-variant-numeric: tabular-nums }
h2 a.quiet { font-weight: inherit }
p, .factors { margin: 0 }

/* The padding leaves room for a focus ring. The shade at the foot shows only while there's more. */
.about, .decision { overflow-y: auto; margin: -0.25rem; padding: 0.25rem }
.about {
  background:
    linear-gradient(var(--card), var(--card)) bottom / 100% 1rem no-repeat local,
    linear-gradient(transparent, var(--border)) bottom / 100% 0.75rem no-repeat;
}
.status { min-width: 0; min-height: 2rem; white-space: normal; overflow-wrap: anywhere }
@media print { .about, .decision { height: auto !important } }
