@import "stet/look";

@palette { color: #1d5f8a; gray: warm }

/* The colors come from the street: asphalt, road paint and signs. */
:root {
  --font-size: 15px;
  --asphalt: light-dark(#2b3036, #3a4048);
  --paint: #ffc933;
  --cars: light-dark(#3178a8, #5aa5d8);
  --trucks: light-dark(#b8432b, #ee7d62);
  --bicycles: light-dark(#4fb286, #8adcb4);
  --adults: light-dark(#5b3f9e, #9b82e0);
  --children: light-dark(#ec8fbd, #f7c1dc);
}

/* A hole in the day looks the same wherever it's drawn. */
.hatched {
  --stripe: light-dark(#f0c245, #8d711f);
  background: repeating-linear-gradient(135deg, var(--stripe) 0 2px, var(--warning-soft) 2px 7px);
}

.crossing-sign {
  display: inline-grid;
  flex: none;
  place-items: center;
  width: var(--sign-size, 1.5rem);
  aspect-ratio: 1;
  margin: calc(var(--sign-size, 1.5rem) / 5);
  border-radius: 18%;
  background: var(--paint);
  rotate: 45deg;
}

.crossing-sign > svg { width: 64%; height: 64%; color: #1c1917; rotate: -45deg }

main { overflow-wrap: break-word }
.aside { display: block; color: var(--muted-foreground) }
/* A note can say anything, so an address mustn't look like one. */
.address { display: block; width: max-content; max-width: 14rem; font-family: ui-monospace, monospace; overflow-wrap: anywhere }
.account-name { max-width: 10rem; overflow: hidden; text-overflow: ellipsis }

.cards { display: grid; grid-template-columns: repeat(auto-fit, minmax(min(13rem, 100%), 1fr)); gap: 1rem }
.cards.roomy { grid-template-columns: repeat(auto-fit, minmax(min(24rem, 100%), 1fr)) }
.cards > .stack { align-content: start; justify-content: stretch }

/* A table with so many columns that the last ones would otherwise be out of sight. */
@media (min-width: 45rem), print {
  .crowded table { font-size: 0.875rem }
  .crowded table :is(th, td, th button) { padding-inline: 0.25rem }
  .crowded table :is(th, td):is(:nth-child(3), :nth-child(9)) { padding-inline-start: 0.75rem }
}

/* A form that has a screen to itself. */
.lone-form { width: 100%; max-width: 40rem; margin-inline: auto }
.field-pair { display: grid; grid-template-columns: repeat(2, minmax(0, 1fr)); gap: 0.75rem }
.field-triple { display: grid; grid-template-columns: repeat(3, minmax(0, 1fr)); gap: 0.75rem }

/* A checkbox, with the fields or words that go with it. */
.option-box { display: grid; gap: 0.75rem; padding: 0.9rem; border-radius: var(--radius); background: var(--muted) }
.option-box > label { font-weight: 600 }

/* A few fields and their button, on one line where there's room. */
.inline-form { display: flex; flex-flow: row wrap; gap: 0.75rem; align-items: end; max-width: none }
.inline-form > div { flex: 1 1 12rem }
.inline-form > button { align-self: end }

/* A screen with the class `fills-window` gets just the room between the page's bars, so nothing
   scrolls. The tap counter's eight keys need a window of 30rem, which is the smallest upright phone's
   480 pixels. In a lower one the page does scroll, or they'd run into Undo. */
body:has(.fills-window) { padding-bottom: 0 }
.shell:has(.fills-window) { display: flex; flex-direction: column; height: 100dvh; min-height: 30rem }
main:has(.fills-window) { flex: 1; width: 100%; min-height: 0; padding: 0.25rem 0.5rem }

/* A phone on its side has room for the timer beside the keys, so 19rem is enough. That's a little
   under the smallest phone's 320 pixels. */
@media (orientation: landscape) and (max-height: 30rem) {
  .shell:has(.fills-window) { min-height: 19rem }
}

/* Layout sets this class while a screen draws `MessagesOnTop`. The top bar is 3.25rem high. Finding
   that screen by `:has` instead would double the time that Chromium takes to restyle the charts. */
.messages-on-top ~ * .toasts { --toasts-inset: 0 0.5rem auto auto }
.messages-on-top ~ #notices { inset: 0 0.5rem auto; max-height: 3.25rem; overflow-y: auto; font-size: 0.8rem; line-height: 1.2 }

.sign-in { width: 100%; max-width: 24rem; margin-inline: auto }
.signed-out { visibility: hidden }
.sign-in-again { width: 26rem; border: 0; background: none; box-shadow: none }
.sign-in-again[open] { display: grid; gap: 1rem }
.sign-in-again > .row { order: -1 }
.sign-in-again::backdrop { background: var(--background) }
fieldset[name=code] { display: contents }

@media print {
  .screen-only { display: none }
  .crowded table { zoom: 0.8 }
}
