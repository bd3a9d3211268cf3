.shortlist { display: grid; gap: 0.75rem; align-content: start }
h2 small { font: 0.875rem var(--font-sans); margin-inline-start: 0.25rem }
ul { display: grid; gap: 0.5rem; margin: 0; padding: 0; list-style: none }
li { display: grid; grid-template-columns: 1fr 1fr; gap: 0.375rem 1rem; margin: 0; padding: 0.75rem 1rem; border: 1px solid var(--border); border-radius: var(--radius); background: var(--card) }
.title { grid-column: 1 / -1; display: flex; align-items: center; gap: 0.5rem }
.title > div { flex: 1; display: flex; flex-wrap: wrap; align-items: baseline; gap: 0 0.5rem; overflow-wrap: anywhere }
.title a { font-weight: 600 }
.merit { color: var(--primary-text) }
.gauge { display: grid; gap: 0.2rem; align-content: start }
/* A peak jerk has a row of its own. */
.gauge + .gauge + .gauge { grid-column: 1 / -1 }
.gauge .number { text-align: start; white-space: normal; overflow-wrap: anywhere }
.bar { height: 4px; border-radius: 2px; background: var(--accent) }
.bar > div { height: 100%; border-radius: inherit; background: var(--chart-1) }
