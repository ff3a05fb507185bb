@import "stet/look";

/* The build works out the page's colors from this one, which is the blue of a night sky. */
@palette { color: #3f48b5; gray: warm }

:root { --gold: #f2b544 }

main form { max-width: none }

.sign-in { width: 100%; max-width: 24rem; margin-inline: auto }
.signed-out { visibility: hidden }
.sign-in-again { width: 26rem; border: 0; background: none; box-shadow: none }
.sign-in-again[open] { display: grid; gap: 1rem }
.sign-in-again > .row { order: -1 }
.sign-in-again::backdrop { background: var(--background) }
fieldset[name=code] { display: contents }
