@import "stet/look";

@palette { color: #27457c; gray: warm }

:root { --font-heading: "Iowan Old Style", "Palatino Linotype", Charter, Georgia, serif }

/* What people have typed may be one long word. */
hgroup, dialog h2, td.wrap, .standing, .baseline, .list li > div { overflow-wrap: anywhere }
td.wrap { min-width: 8rem }
.signed-in-as { max-width: 20rem; overflow: hidden; text-overflow: ellipsis }

.short-form { max-width: 32rem }

.sign-in { width: 100%; max-width: 24rem; margin-inline: auto }
.signed-out { visibility: hidden }
.sign-in-again { width: 26rem; border: 0; background: none; box-shadow: none }
.sign-in-again[open] { display: grid; gap: 1rem }
.sign-in-again > .row { order: -1 }
.sign-in-again::backdrop { background: var(--background) }

/* Forms */
form .alert { margin: 0 }
/* Stet quotes someone else's change to a field as it was typed. With catalogs/en.json, this gives
   that a line of its own, so that it can't turn other words backwards. */
.field-error > span:has(+ button) { display: block; white-space: pre-line }
.pair { display: grid; grid-template-columns: 1fr 1fr; gap: .6rem 1rem }

/* Outcomes and the lists of rules and tests */
.number-tag { margin-inline-end: .5em; font-weight: 650; font-variant-numeric: tabular-nums }
.row-buttons { display: flex; justify-content: end }
.outcome-exempt { --tone: light-dark(#55606e, #aab4c2) }
.outcome-rate { --tone: light-dark(#27569c, #8fb6f2) }
.outcome-bracket { --tone: light-dark(#0f6272, #76cde0) }
.outcome-tax { --tone: light-dark(#6a429c, #c3a6ee) }
.outcome-credit { --tone: light-dark(#17694f, #74d1ae) }
.outcome-amount { --tone: var(--foreground) }
.cliff { --tone: light-dark(#8f2b74, #f0a0d8); color: var(--tone) }
/* A bracket is too long for one line on a phone. */
.badge.outcome { max-width: 100%; padding-block: .15rem; line-height: 1.3; white-space: normal }
.badge:is(.outcome, .cliff) { color: var(--tone); background: color-mix(in srgb, var(--tone) 13%, var(--card)) }

/* A table's heading */
.preamble {
  display: grid;
  gap: .5rem;
  max-width: 50rem;
  margin-block-start: -.75rem;
  overflow-wrap: anywhere;
}
.preamble p { margin: 0; white-space: pre-wrap }
.scope { display: flex; flex-wrap: wrap; gap: .4rem; margin: 0; padding: 0; list-style: none }
.copies { display: grid; grid-template-columns: auto 1fr; gap: .25rem .75rem }
.copies ul { display: grid; gap: .25rem; margin: 0; padding: 0; list-style: none }
.copies > button { grid-column: 2; justify-self: start; margin-block-start: .25rem }

/* How far it is from approval */
.progress {
  display: flex;
  flex-wrap: wrap;
  overflow: hidden;
  border: 1px solid var(--border);
  border-radius: var(--radius);
  background: var(--card);
}
.checks { display: flex; flex: 1 1 22rem; flex-wrap: wrap; gap: 0 .75rem; margin: 0; padding-inline: 1rem }
.checks > div { flex: 1 1 auto; padding: .7rem 0 }
.checks dt { color: var(--muted-foreground); font-size: .8rem; white-space: nowrap }
.checks dd { margin: 0; font-size: 1.5rem; font-weight: 650; line-height: 1.2 }
.standing {
  display: flex;
  flex: 3 1 28rem;
  flex-wrap: wrap;
  align-items: center;
  gap: .5rem .9rem;
  padding: .7rem 1rem;
  background: var(--muted);
}
.standing > svg { width: 1.6rem; height: 1.6rem; color: var(--tone, var(--muted-foreground)) }
.standing > p { display: grid; flex: 1 1 12rem; margin: 0 }
.standing.ready { --tone: var(--primary-text) }
.standing.approved { --tone: var(--success) }
.standing:is(.ready, .approved) { background: color-mix(in srgb, var(--tone) 11%, var(--card)) }

/* The household that's being looked at */
.workbench { display: grid; gap: 1rem }
.workbench > * { min-width: 0 }
@media (width >= 62rem) { .workbench { grid-template-columns: 25rem 1fr } }
.case { display: flex; flex-direction: column; overflow-wrap: anywhere }
.case p { margin: 0 }
.stepper { --gap: .25rem; font-variant-numeric: tabular-nums }
.person h2 { margin: 0; font-family: var(--font-heading); font-size: 1.5rem }
.facts { display: flex; flex-wrap: wrap; gap: .5rem 2rem; margin: 0 }
.facts dt { color: var(--muted-foreground); font-size: .8rem }
.facts dd { margin: 0; font-size: 1.35rem; font-weight: 600; font-variant-numeric: tabular-nums }
.verdict { font-weight: 600 }
.applying { display: grid; gap: .4rem; margin: 0; padding: 0; list-style: none }
.applying li { display: flex; flex-wrap: wrap; align-items: center; justify-content: space-between; gap: .2rem 1rem }
.due { font-weight: 600; font-variant-numeric: tabular-nums }
p.due { font-size: 1.35rem }
.applying .due { flex-basis: 100% }
.cliff-side { display: grid; gap: .4rem; padding-inline-start: .75rem; border-inline-start: 3px solid var(--border) }
.cliff-side h3 { margin: 0; font: inherit; color: var(--muted-foreground) }
.extent { font-size: .875rem }
.all-clear {
  display: grid;
  justify-items: center;
  gap: .5rem;
  margin-block: auto;
  padding: 2rem 1rem 4rem;
  text-align: center;
}
.all-clear svg { width: 3rem; height: 3rem; color: var(--success) }
.try { display: grid; grid-template-columns: 1fr 1fr; align-items: end; gap: .6rem }
.try > button { align-self: end }
.try > .form-error { grid-column: 1 / -1 }
@media (width >= 40rem) { .try { grid-template-columns: 3fr 2fr 2fr auto } }
.objection { display: grid; gap: .25rem }
.remedies { display: flex; flex-wrap: wrap; gap: .5rem }
.remedies > * { flex-grow: 1 }
.remedies:empty { display: none }
.offer {
  display: flex;
  flex-wrap: wrap;
  width: 100%;
  align-items: center;
  justify-content: space-between;
  gap: .3rem 1rem;
  padding: .55rem .8rem;
  border: 1px solid var(--input);
  border-radius: var(--radius);
  text-align: start;
}
.offer:hover { border-color: var(--primary); background: var(--accent) }
.offer > :first-child { display: grid; flex: 1 1 8rem }

/* The map */
.map { margin: 0 }
.map h2 { margin: 0; font-size: 1.15rem }
.slices, .slices .segmented { min-width: 0; max-width: 100% }
.slices .segmented { overflow-x: auto }
.flagged::after {
  content: "";
  width: .45rem;
  height: .45rem;
  border-radius: 50%;
  background: var(--destructive);
}
.tiles { max-height: 30rem; overflow: auto; font-size: .8rem }
.band { display: flex; min-width: min-content }
.band .income {
  position: sticky;
  inset-inline-start: 0;
  background: var(--card);
  display: flex;
  flex: none;
  width: 12.5rem;
  align-items: center;
  justify-content: end;
  padding-inline-end: .6rem;
  text-align: end;
  font-variant-numeric: tabular-nums;
}
.cells { display: flex; flex: 1 }
.band .age { flex: 1 0 0; width: 5rem; min-width: 5rem; padding-block: .25rem; text-align: center }
.band:first-child {
  position: sticky;
  top: 0;
  z-index: 1;
  background: var(--card);
  color: var(--muted-foreground);
}
.band.cliff { align-items: center }
/* A phone has no room for the incomes beside the tiles, so they go above. */
@media (width < 40rem) {
  .tiles { max-height: 38rem }
  .band { display: block }
  .band .income { width: fit-content; padding: .3rem 2px 0; text-align: start }
  .band:first-child .income { display: none }
}
.drop::before { content: ""; display: block; height: .4rem; background: var(--tone) }
.tile {
  display: flex;
  flex-basis: 0;
  width: 5rem;
  padding: 0;
  border: 0;
  background: none;
  color: var(--tone);
  font-size: inherit;
}
.tile > span {
  display: grid;
  flex: 1;
  align-content: center;
  align-self: stretch;
  min-height: 2.9rem;
  margin: 2px;
  padding: .2rem;
  border-radius: calc(var(--radius) / 2);
  background: color-mix(in srgb, var(--tone) 13%, var(--card));
  line-height: 1.25;
  text-align: center;
  white-space: normal;
  overflow-wrap: anywhere;
}
.tile:hover > span { box-shadow: inset 0 0 0 1px var(--tone) }
.tile[aria-current=true] > span { box-shadow: inset 0 0 0 2px var(--tone) }
.tile.in-gap { --tone: light-dark(#7a4700, #f2c05c); --stripe: #f5b000 }
.tile.in-conflict { --tone: light-dark(#a9201b, #ff9c94); --stripe: #f04438 }
.tile:is(.in-gap, .in-conflict) > span {
  background: repeating-linear-gradient(135deg, color-mix(in srgb, var(--stripe) 26%, var(--card)) 0 6px, color-mix(in srgb, var(--stripe) 12%, var(--card)) 6px 12px);
}

/* The first visit */
.welcome {
  display: grid;
  grid-template-columns: repeat(auto-fit, minmax(min(20rem, 100%), 1fr));
  place-content: center;
  align-items: center;
  gap: 3rem;
  max-width: 58rem;
  min-height: 100dvh;
  margin-inline: auto;
  padding: 1.5rem;
}
.welcome h1 { font-size: 2.4rem; line-height: 1.1 }
.welcome > .stack > svg { width: 3rem; height: 3rem; color: var(--primary-text) }
.welcome h1 + p { font-family: var(--font-heading); font-size: 1.3rem }
.steps { padding: 0; list-style: none; counter-reset: step }
.steps h2 { margin-block: 0 .4rem }
.steps h2::before {
  counter-increment: step;
  content: counter(step) ". ";
  color: var(--primary-text);
}

/* The history */
.history { display: grid; margin: 0; padding: 0; list-style: none; overflow-wrap: anywhere }
.history li {
  display: grid;
  gap: .25rem;
  padding-block: .75rem;
  border-bottom: 1px solid var(--border);
}
.history p { margin: 0 }
.history :is(del, ins) {
  display: flex;
  padding: .2rem .6rem;
  border-radius: calc(var(--radius) / 2);
  background: color-mix(in srgb, var(--tone) 9%, var(--card));
  color: inherit;
  font-size: .875rem;
  text-decoration: none;
  white-space: pre-wrap;
}
.history :is(del, ins)::before {
  flex: none;
  width: 1.2em;
  color: var(--tone);
  font-weight: 700;
}
.history del { --tone: var(--destructive) }
.history del::before { content: "−" }
.history ins { --tone: var(--success) }
.history ins::before { content: "+" }
