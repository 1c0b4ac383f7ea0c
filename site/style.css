@import "stet/look";

/* The blue of stamp ink, on the warm grays of a logbook's paper. */
@palette { color: #1d4f91; gray: warm }

:root { --radius: 6px; --font-heading: Charter, "Bitstream Charter", Cambria, Georgia, serif }

/* People's own words keep their line breaks, and a long part number can't widen the page. */
.written { white-space: pre-wrap; overflow-wrap: anywhere; max-width: 70ch; line-height: 1.6 }
h1 { overflow-wrap: anywhere }

.sign-in { width: 100%; max-width: 24rem; margin-inline: auto }
.signed-out { visibility: hidden }
.sign-in-again { width: 26rem; border: 0; background: none; box-shadow: none }
.sign-in-again[open] { display: grid; gap: 1rem }
.sign-in-again > .row { order: -1 }
.sign-in-again::backdrop { background: var(--background) }
fieldset[name=code] { display: contents }

.account-link { color: inherit; text-decoration: none; --gap: 0.5rem }

@media print { .no-print { display: none } }
