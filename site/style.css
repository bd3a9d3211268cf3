@import "stet/look";

/* Drafting blue on warm paper, with a handbook's serif headings. */
@palette { color: #1f56a8; gray: warm }

:root {
  --radius: 6px;
  --font-heading: Charter, "Bitstream Charter", "Iowan Old Style", Cambria, Georgia, serif;
}

.brand { font-family: var(--font-heading) }
.account-link { color: inherit; text-decoration: none; --gap: 0.5rem }

.sign-in { width: 100%; max-width: 24rem; margin-inline: auto }
.signed-out { visibility: hidden }
.sign-in-again { width: 26rem; border: 0; background: none; box-shadow: none }
.sign-in-again[open] { display: grid; gap: 1rem }
.sign-in-again > .row { order: -1 }
.sign-in-again::backdrop { background: var(--background) }
fieldset[name=code] { display: contents }

/* Forms and text that people write */
.field { display: grid; gap: 0.25rem; align-content: start }
.pair { display: grid; grid-template-columns: 1fr 1fr; gap: 1rem }
.curve-form { width: 100%; max-width: 42rem }
.curve-form textarea { min-height: 8rem }
.written { white-space: pre-wrap; overflow-wrap: anywhere; max-width: 70ch }
h1 { overflow-wrap: anywhere }
