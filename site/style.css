@import "stet/look";

@palette { color: #39508f; gray: warm }

:root {
  --font-heading: "Iowan Old Style", "Palatino Linotype", Palatino, Georgia, serif;
  --font-size: 16px;
}

.brand, h2 { font-family: var(--font-heading) }
h2 { font-size: 1.3rem }

/* Sections are set apart by a running stitch. */
.flow > section, .flow > .columns > section { border-top: 2px dashed var(--input) }

/* In these, the gap alone spaces the text. */
.tight > *, .risks > div > * { margin-block: 0 }

.short-form { max-width: 30rem }
.pair { display: grid; grid-template-columns: 1fr 1fr; gap: 1rem }
.as-typed { white-space: pre-line; overflow-wrap: anywhere }
.quilt-link { display: inline-flex; align-items: center; gap: .6rem; vertical-align: middle; font-weight: 600 }
.badges { display: inline-flex; flex-wrap: wrap; gap: .35rem }
.risks { width: 100%; max-width: none }
.risks > div { display: grid; gap: .35rem }
.risk-list { margin: 0; padding-inline-start: 1.1rem; list-style: disc }
.big-date { font: 600 clamp(1.5rem, 5vw, 2.1rem) / 1.15 var(--font-heading) }
.offer { align-items: start; justify-items: start }

/* A few fields, with their buttons beside them. */
.inline-form { max-width: none; display: flex; flex-flow: row wrap; align-items: start; gap: .75rem }
.inline-form > div { flex: 0 1 11rem }
.inline-form > button { margin-top: 1.8rem }

.sign-in { width: 100%; max-width: 24rem; margin-inline: auto }
.signed-out { visibility: hidden }
.sign-in-again { width: 26rem; border: 0; background: none; box-shadow: none }
.sign-in-again[open] { display: grid; gap: 1rem }
.sign-in-again > .row { order: -1 }
.sign-in-again::backdrop { background: var(--background) }
fieldset[name=code] { display: contents }
