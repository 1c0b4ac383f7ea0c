@import "stet/look";

/* The blue of stamp ink, on the warm grays of a logbook's paper. */
@palette { color: #1d4f91; gray: warm }

:root { --radius: 6px; --font-size: 0.9375rem; --font-heading: Charter, "Bitstream Charter", Cambria, Georgia, serif }

/* People's own words keep their line breaks, and a long part number can't widen the page. */
.written { white-space: pre-wrap; overflow-wrap: anywhere; max-width: 72ch; font-size: 1rem; line-height: 1.6 }
h1 { overflow-wrap: anywhere }

/* A screen that's read from top to bottom. */
.reading { --gap: 1.25rem; width: 100%; max-width: 52rem; margin-inline: auto }
.reading > * { max-width: none }
.reading > .written { max-width: 72ch }
textarea { min-height: 7rem }

/* On a phone, the tabs wrap so that none is hidden. */
[role=tablist] { flex-wrap: wrap; row-gap: 0 }

.sign-in { width: 100%; max-width: 24rem; margin-inline: auto }
.signed-out { visibility: hidden }
.sign-in-again { width: 26rem; border: 0; background: none; box-shadow: none }
.sign-in-again[open] { display: grid; gap: 1rem }
.sign-in-again > .row { order: -1 }
.sign-in-again::backdrop { background: var(--background) }
fieldset[name=code] { display: contents }

nav .count { margin-inline-start: 0.375rem; padding: 0 0.375rem; border-radius: 1rem; background: var(--primary); color: var(--primary-foreground); font-size: 0.75rem; font-weight: 700 }
nav .count.unknown { background: var(--muted-foreground); color: var(--background) }
.account-link { color: inherit; text-decoration: none; --gap: 0.5rem }

@media screen { .print-only { display: none !important } }
@media print { .no-print, dialog { display: none !important } }

/* A list whose rows each lead to a question. The link covers its whole row. */
.link-rows { margin: 0; padding: 0; border: 1px solid var(--border); border-radius: calc(var(--radius) * 1.5); background: var(--card); list-style: none; overflow: clip }
.link-rows > li { position: relative; display: flex; flex-wrap: wrap; align-items: center; gap: 0.5rem 1.5rem; margin: 0; padding: 0.875rem 1.25rem }
.link-rows > li + li { border-top: 1px solid var(--border) }
.link-rows > li:hover { background: var(--muted) }
.link-rows .subject { display: grid; flex: 1 1 20rem; gap: 0.125rem; min-width: 0; overflow-wrap: anywhere }
.link-rows .subject small { color: var(--muted-foreground) }
.link-rows .unbroken { white-space: nowrap }
.link-rows a { color: inherit; font-size: 1.0625rem; font-weight: 600; text-decoration: none }
.link-rows a::after { content: ""; position: absolute; inset: 0 }
.link-rows .marks { display: flex; flex-wrap: wrap; align-items: center; gap: 0.375rem }
.link-rows .marks > .badge { justify-content: center; min-width: 7.25rem }

.trade-chip { display: inline-flex; align-items: center; gap: 0.25rem; padding: 0.0625rem 0.5rem; border: 1px dashed var(--input); border-radius: 1rem; color: var(--muted-foreground); font-size: 0.8125rem }
.trade-chip.objected { border: 1px solid; color: var(--destructive) }
.trade-chip.covered { border: 1px solid; color: var(--primary-text) }
