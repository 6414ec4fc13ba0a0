@import "stet/look";

/* The build works out the page's colors from this one. `stet doc PAGE-PARTS.look` has the other settings, and the classes. */
@palette { color: #0b6e8a }

.sign-in { width: 100%; max-width: 24rem; margin-inline: auto }
.signed-out { visibility: hidden }
.sign-in-again { width: 26rem; border: 0; background: none; box-shadow: none }
.sign-in-again[open] { display: grid; gap: 1rem }
.sign-in-again > .row { order: -1 }
.sign-in-again::backdrop { background: var(--background) }
fieldset[name=code] { display: contents }

.eyebrow { color: var(--primary-text); font-size: .8rem; font-weight: 600; letter-spacing: .06em; text-transform: uppercase }
.eyebrow .badge { letter-spacing: 0; text-transform: none }
.beside { margin-inline-start: .6rem }
.tools { padding: .6rem .9rem; border: 1px dashed var(--border); border-radius: var(--radius) }
.pair { display: grid; grid-template-columns: 1fr 1fr; gap: 1rem; align-items: start }
