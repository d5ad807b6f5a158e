@import "stet/look";

@palette { color: #27457c; gray: warm }

:root { --font-heading: "Iowan Old Style", "Palatino Linotype", Charter, Georgia, serif }

.short-form { max-width: 32rem }

.sign-in { width: 100%; max-width: 24rem; margin-inline: auto }
.signed-out { visibility: hidden }
.sign-in-again { width: 26rem; border: 0; background: none; box-shadow: none }
.sign-in-again[open] { display: grid; gap: 1rem }
.sign-in-again > .row { order: -1 }
.sign-in-again::backdrop { background: var(--background) }
fieldset[name=code] { display: contents }

/* Forms */
.limits { display: grid; grid-template-columns: 1fr 1fr; gap: .6rem 1rem }
