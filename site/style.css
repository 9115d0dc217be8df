@import "stet/look";

@palette { color: #8c2f4b; gray: warm }

:root {
  --font-heading: "Iowan Old Style", "Palatino Linotype", Palatino, Georgia, serif;
  --radius: .6rem;
}

/* Each kind of certificate keeps its tint on every screen. */
.tint-1 { --tint: light-dark(#2f6f8f, #7cb9d6) }
.tint-2 { --tint: light-dark(#94600f, #e0b15e) }
.tint-3 { --tint: light-dark(#6b4ba3, #b79ee8) }
.tint-4 { --tint: light-dark(#2f7552, #7cc9a0) }
.tint-5 { --tint: light-dark(#ab4a2c, #ee9a7e) }
.tint-6 { --tint: light-dark(#56616e, #aab5c2) }

.kind-tag { display: inline-flex; align-items: center; gap: .4em; color: var(--tint); font-weight: 550 }
.kind-tag::before { content: ""; flex: none; width: .6em; height: .6em; border-radius: 2px; background: var(--tint) }

/* A title with smaller words under it. */
.titled { display: grid; justify-items: start; overflow-wrap: anywhere }
.titled small { color: var(--muted-foreground) }

/* A timeline, with its order beside it. */
.beside { display: grid; gap: 1.5rem 2rem; align-items: start; grid-template-columns: minmax(0, 1fr) }

@media (min-width: 60rem) {
  .beside { grid-template-columns: minmax(0, 1fr) 22rem }
}

/* This keeps toasts clear of a phone's navigation bar. */
@media (max-width: 48rem) {
  .toasts { --toasts-inset: auto 1rem 4.5rem auto }
}

@media print {
  .shell > header > .row, .screen-only { display: none }
}

.brand { font-family: var(--font-heading) }
.account { display: flex; align-items: center; gap: .5rem; color: inherit; text-decoration: none }
.account span { max-width: 12rem; overflow: hidden; text-overflow: ellipsis; white-space: nowrap }
.row-buttons { --gap: .1rem; flex-wrap: nowrap }
td dialog { text-align: start; white-space: normal }
.short-form { max-width: 28rem }

.sign-in { width: 100%; max-width: 24rem; margin-inline: auto }
.signed-out { visibility: hidden }
.sign-in-again { width: 26rem; border: 0; background: none; box-shadow: none }
.sign-in-again[open] { display: grid; gap: 1rem }
.sign-in-again > .row { order: -1 }
.sign-in-again::backdrop { background: var(--background) }
fieldset[name=code] { display: contents }
