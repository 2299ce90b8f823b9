@import "stet/look";

/* The blue of a warehouse's racking, which leaves red, amber and green for the checks. */
@palette { color: #1d5a96; gray: warm }

/* The drawings' colors: cardboard on a wooden pallet, and red for what's over the edge. */
:root {
  --deck: light-dark(#e9e4da, #3a3733);
  --deck-edge: light-dark(#57534e, #d6d3d1);
  --lengthwise: #e3b778;
  --crosswise: #c68d4e;
  --seam: #6b4520;
  --over: #ef8276;
  --over-seam: #9b1c1c;
}

/* A name or a note may have no spaces to break at. */
main :is(h1, h2, h3, p) { overflow-wrap: anywhere }

/* Stet draws the search box and a leftover draft. What's typed there reads in its own direction. */
input[type=search], .draft dd { unicode-bidi: plaintext }

.doorway { max-width: 28rem; padding-block-start: 10vh }
.doorway h1 { font-size: 1.2rem }
.doorway > hgroup { display: grid; justify-items: center; gap: 0.25rem; margin-block-end: 1.5rem; text-align: center }
.doorway > hgroup svg { width: 3rem; height: 3rem; color: var(--primary-text) }
.doorway > hgroup strong { display: block; font-size: 1.6rem }
.refusal { display: grid; justify-items: center; gap: 1.5rem; padding: 15vh 1rem; text-align: center }
.alert { max-width: none }
.short-form { max-width: 32rem }

.sign-in { width: 100%; max-width: 24rem; margin-inline: auto }
.signed-out { visibility: hidden }
.sign-in-again { width: 26rem; border: 0; background: none; box-shadow: none }
.sign-in-again[open] { display: grid; gap: 1rem }
.sign-in-again > .row { order: -1 }
.sign-in-again::backdrop { background: var(--background) }
fieldset[name=code] { display: contents }

.field-grid {
  display: grid;
  grid-template-columns: repeat(auto-fit, minmax(6.25rem, 1fr));
  gap: 1rem;
  align-items: start;
}

.cards {
  display: grid;
  grid-template-columns: repeat(auto-fill, minmax(15rem, 1fr));
  gap: 1rem;
  padding: 0;
  list-style: none;
}

/* A form, with a preview beside it that stays in view. */
.workbench {
  max-width: none;
  display: grid;
  grid-template-columns: repeat(auto-fill, minmax(min(26rem, 100%), 1fr));
  gap: 1.5rem;
  align-items: start;
}
.workbench > form { max-width: none }
.stats + .workbench { margin-block-start: 2rem }
.workbench > aside { position: sticky; top: 5rem }

@media print {
  .screen-only, .shell > header { display: none !important }
}
