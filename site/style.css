@import "stet/look";

/* The blue of a warehouse's racking, which leaves red, amber and green for the checks. */
@palette { color: #1d5a96; gray: warm }

.doorway { padding-block-start: 10vh }
.doorway > hgroup { text-align: center }
.doorway > hgroup svg { width: 3rem; height: 3rem; margin-inline: auto; color: var(--primary-text) }
.doorway > hgroup strong { display: block; font-size: 1.6rem }
.short-form { max-width: 32rem }

.sign-in { width: 100%; max-width: 24rem; margin-inline: auto }
.signed-out { visibility: hidden }
.sign-in-again { width: 26rem; border: 0; background: none; box-shadow: none }
.sign-in-again[open] { display: grid; gap: 1rem }
.sign-in-again > .row { order: -1 }
.sign-in-again::backdrop { background: var(--background) }
fieldset[name=code] { display: contents }

.field-grid {
  display: grid;
  grid-template-columns: repeat(auto-fit, minmax(7.5rem, 1fr));
  gap: 1rem;
  align-items: start;
}
