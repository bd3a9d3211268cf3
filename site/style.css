@import "stet/look";

/* Drafting blue on warm paper, with a handbook's serif headings. */
@palette { color: #1f56a8; gray: warm }

:root {
  --radius: 6px;
  --font-heading: Charter, "Bitstream Charter", "Iowan Old Style", Cambria, Georgia, serif;
}

.brand { font-family: var(--font-heading) }
.account-link { flex-wrap: nowrap; color: inherit; text-decoration: none; --gap: 0.5rem }
.account-name { max-width: 9rem; overflow: hidden; text-overflow: ellipsis; white-space: nowrap }

/* A senior's five links need the whole bar on a tablet. */
@media (width < 70rem) { .account-name { display: none } }
@media (40rem < width < 60rem) { .brand-name { display: none } }

/* So do the tables, which would push a verdict or a status out of sight. */
@media (40rem < width < 70rem) {
  table thead :is(th, th button, th span) { height: auto; padding-block: 0.125rem; white-space: normal; text-align: inherit }
}

.sign-in { width: 100%; max-width: 24rem; margin-inline: auto }
.signed-out { visibility: hidden }
.sign-in-again { width: 26rem; border: 0; background: none; box-shadow: none }
.sign-in-again[open] { display: grid; gap: 1rem }
.sign-in-again > .row { order: -1 }
.sign-in-again::backdrop { background: var(--background) }
fieldset[name=code] { display: contents }

/* Forms and text that people write */
.field { display: grid; gap: 0.25rem; align-content: start }
.pair { display: grid; grid-template-columns: 1fr 1fr; gap: 1rem }
.curve-form { width: 100%; max-width: 42rem }
.curve-form textarea { min-height: 8rem }
.written { white-space: pre-wrap; overflow-wrap: anywhere; max-width: 70ch }
.excerpt { display: -webkit-box; -webkit-box-orient: vertical; -webkit-line-clamp: 1; max-width: 30rem; overflow: hidden; overflow-wrap: anywhere; font-weight: normal }
p.alert { max-width: none; margin: 0 }
.standing p { max-width: none; margin: 0 0 0.25rem }
.card .stats > div { border: 0; padding-top: 0 }
.empty > .row { margin-top: 0.75rem; justify-content: center }
.empty dialog { text-align: start }
h1 { overflow-wrap: anywhere }

/* How a check or a choice stands */
.banner { display: flex; flex-wrap: wrap; align-items: center; gap: 0.75rem 1rem; padding: 0.875rem 1.25rem; border-radius: var(--radius); background: var(--secondary) }
.banner > svg { width: 1.5rem; height: 1.5rem; color: var(--tone) }
.banner > p { flex: 1 1 14rem; display: grid; max-width: none; margin: 0; overflow-wrap: anywhere }
.banner > button:not(.primary) { background: var(--card); border: 1px solid var(--border) }
.banner.good { background: var(--success-soft); --tone: var(--success) }
.banner.doubtful { background: var(--warning-soft); --tone: var(--warning) }

/* A job and its results */
@media (width < 40rem) {
  .job-actions { width: 100%; --gap: 0.25rem }
  .job-actions > button { flex: 1 1 auto; padding-inline: 0.25rem }
}
.job-actions .alert { overflow-wrap: anywhere }
.job-form { max-width: none }
.job-fields { display: grid; grid-template-columns: repeat(auto-fit, minmax(8.5rem, 1fr)); gap: 1rem; align-items: start }
.job-fields .timing:not([hidden]) { display: contents }
.job-fields input { min-width: 0; width: 100% }
.job-form dialog footer { padding-top: 1rem; border-top: 1px solid var(--border) }
@media (width < 40rem) { .job-form dialog footer button { flex: 1 } }
.results { position: relative }
.results > .stack { gap: 2rem }
.results > [inert] { opacity: 0.2 }
.results > .alert { position: absolute; inset: 4rem 0 auto; z-index: 1; width: fit-content; margin-inline: auto }
.overview { display: grid; grid-template-columns: minmax(0, 1fr); gap: 2rem; align-items: start; padding-top: 0.5rem }
@media (min-width: 60rem) { .overview { grid-template-columns: minmax(0, 1fr) 22rem } }
a.quiet { color: inherit; font-weight: 500; text-decoration: none }
a.quiet:hover { text-decoration: underline }
