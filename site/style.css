@import "stet/look";

@palette { color: #0b6e8a; gray: warm }

:root {
  --font-size: 15px;
  --font-heading: "Iowan Old Style", Charter, "Palatino Linotype", Palatino, Georgia, serif;
  --radius: .6rem;
  --paper: color-mix(in srgb, var(--warning-soft) 30%, var(--sidebar));
}

@media (prefers-color-scheme: dark) {
  :root { --paper: color-mix(in srgb, var(--selected) 25%, var(--sidebar)) }
}

html, body { background: var(--paper) }

/* A word that someone typed may be wider than the screen. The page's own labels stay whole. */
body { overflow-wrap: anywhere }
button, .button, .badge, nav, th, dt { overflow-wrap: normal }
[role=option] { white-space: normal; overflow-wrap: anywhere }

h2 { font-family: var(--font-heading); font-size: 1.25rem }
textarea { min-height: 5.5rem; width: 100% }

/* The frame */
.me { flex: 1 1 0; flex-wrap: nowrap; justify-content: end; min-width: 2.25rem; max-width: max-content; color: inherit; text-decoration: none }
.me .wide-only { overflow: hidden; text-overflow: ellipsis; white-space: nowrap }
.shell nav { flex-shrink: 0 }
.shell nav a { position: relative }
.count { min-width: 1.25rem; padding-inline: .35rem; border-radius: 1rem; background: var(--destructive-fill); color: var(--destructive-foreground); font-size: .75rem; font-weight: 600; line-height: 1.25rem; text-align: center }

/* Small parts */
.eyebrow { color: var(--primary-text); font-size: .78rem; font-weight: 600; letter-spacing: .06em; text-transform: uppercase }
.eyebrow .badge { letter-spacing: 0; text-transform: none }
.beside { margin-inline-start: .6rem }
.pair { display: grid; grid-template-columns: 1fr 1fr; align-items: start; gap: 1rem }
.pair input, .picker input { width: 100%; min-width: 0 }
.still-there { flex-wrap: nowrap; justify-content: space-between }
.ledger { --background: var(--card); padding-block: .5rem }
.columns { align-items: start }
.stats { grid-template-columns: repeat(3, 1fr) }
.chips { display: flex; flex-wrap: wrap; gap: .4rem }
.chips button { flex: none; border: 1px solid var(--border); border-radius: 2rem; background: var(--card) }
.chips [aria-pressed=true] { background: var(--primary); color: var(--primary-foreground) }

/* Questions and answers */
#questions { scroll-margin-top: 4.5rem; outline: none }
.question { position: relative; display: grid; gap: .5rem }
.question > *, .answer > *, .answer p { margin: 0 }
.question h1, .question h3 { font-weight: 600; line-height: 1.3; text-wrap: pretty }
.question h1 { font-size: clamp(1.35rem, 3.5vw, 1.8rem) }
.question h3 { font-family: var(--font-heading); font-size: 1.2rem }
.question h3 a { color: inherit; text-decoration: none }
.question:has(.covering):hover { border-color: var(--primary) }
.covering::after { content: ""; position: absolute; inset: 0 }
.tags { --gap: .25rem .6rem }
.tags a { position: relative; z-index: 1; text-decoration: none }
.tags a:hover, .waiting h3 a:hover { text-decoration: underline }
.byline { color: var(--muted-foreground); font-size: .85rem }
.byline strong { color: var(--foreground); font-weight: 600; white-space: nowrap }
.address { padding: .1rem .4rem; border-radius: .3rem; background: var(--selected); color: var(--foreground) }
.answer { display: flex; gap: .75rem 1.25rem }
.answer > :last-child { display: grid; flex: 1; align-content: start; gap: .5rem; min-width: 0 }
.words { white-space: pre-line }
.preview { margin-top: .35rem; padding-top: .9rem; border-top: 1px solid var(--border) }
.preview:not(.earlier) .words, .word .words { display: -webkit-box; overflow: hidden; -webkit-box-orient: vertical; -webkit-line-clamp: 4 }

/* The board */
.board { display: grid; grid-template-columns: minmax(0, 1fr) 21rem; align-items: start; gap: 2rem }
.board aside { position: sticky; top: 5rem; display: grid; gap: .5rem; text-align: center }
.filters { display: grid; grid-template-columns: minmax(0, 1fr) auto; gap: .5rem }

/* Asking, and a thread */
.reading { --gap: 1rem; width: 100%; max-width: 50rem; margin-inline: auto }
.reading .row { --gap: .5rem }
.chip-choice { position: relative; display: flex; align-items: center; gap: .4rem; padding: .3rem .7rem; border: 1px solid var(--input); border-radius: 2rem; cursor: pointer }
.chip-choice input { position: absolute; inset: 0; width: 100%; height: 100%; margin: 0; opacity: 0; cursor: inherit }
.chip-choice:has(:checked) { border-color: var(--primary); background: var(--primary); color: var(--primary-foreground) }
.chip-choice:has(:focus-visible) { outline: 2px solid var(--ring); outline-offset: 2px }
.whereabouts { display: flex; align-items: center; gap: .5rem; color: var(--muted-foreground); font-size: .9rem }
.whereabouts svg { flex: none }
.next-boats { max-width: none }
.next-boats p { margin: 0; font-size: .9rem }
.heading { margin-top: .5rem; padding-top: 1rem; border-top: 1px solid var(--border) }
.reply { padding: 1.25rem; border: 1px dashed var(--input); border-radius: var(--radius) }

/* A trip */
.trip { max-width: none }
.stop { display: grid; grid-template-columns: minmax(0, 1fr) 4rem; align-items: start; gap: .25rem .6rem; padding-top: .5rem; border-top: 1px solid var(--border) }
.stop > .row { grid-column: 1 / -1 }
.stop > :not(.row) { display: contents }
.stop input { width: 100%; min-width: 0 }
.stop .field-error { grid-column: 1 / -1; order: 1 }
.stop:has(.field-error) strong { color: var(--destructive) }

/* An anchorage */
.tools { padding: .6rem .9rem; border: 1px dashed var(--input); border-radius: var(--radius) }
.tiles { display: grid; grid-template-columns: repeat(auto-fill, minmax(min(19rem, 100%), 1fr)); gap: 1rem }
.word { align-content: start }
.word > .row { justify-content: space-between }

/* Signing in */
.welcome { display: grid; grid-template-columns: minmax(0, 26rem) minmax(0, 24rem); place-content: center; align-items: center; gap: 4rem; min-height: 100dvh; padding: 2rem 1rem }
.welcome h1 { font-size: clamp(2rem, 6vw, 2.6rem); line-height: 1.1 }
.welcome .sign-in { max-width: none }
.sign-in { width: 100%; max-width: 24rem; margin-inline: auto }
.signed-out { visibility: hidden }
.sign-in-again { width: 26rem; border: 0; background: none; box-shadow: none }
.sign-in-again[open] { display: grid; gap: 1rem }
.sign-in-again > .row { order: -1 }
.sign-in-again::backdrop { background: var(--background) }
fieldset[name=code] { display: contents }

@media (width < 56rem) {
  .board { grid-template-columns: minmax(0, 1fr) }
  .welcome { grid-template-columns: minmax(0, 26rem) }
  .board aside, .welcome aside { display: none }
}

@media (width <= 48rem) {
  .count { position: absolute; top: 0; left: calc(50% + .4rem) }

  /* The tabs are at the bottom here, so messages go above them. */
  :root { --above-tabs: calc(4.5rem + env(safe-area-inset-bottom)) }
  .toasts { --toasts-inset: auto 1rem var(--above-tabs) auto }
  #notices { bottom: var(--above-tabs) }
}

@media (width < 40rem) {
  .answer { flex-direction: column }
  .board .chips { flex-wrap: nowrap; overflow-x: auto; padding-block: .2rem }
}

@media (width > 48rem) {
  .log td.bay { white-space: normal }
}

/* Where a table's rows are cards, a visit takes two lines. The row's ::before is the break between them. */
@media (width <= 48rem) {
  .log tbody tr { position: relative; display: flex; flex-wrap: wrap; gap: 0 .3rem; padding-block: .5rem; padding-inline-end: 1.75rem }
  .log tbody tr::before { content: ""; flex-basis: 100%; order: 1 }
  .log tbody td { display: block; flex: none; order: 0; align-self: baseline; margin: 0; padding: 0; white-space: nowrap }
  .log tbody td::before { content: none }
  .log tbody td:last-child { position: absolute; inset-inline-end: 0; top: 50%; translate: 0 -50% }
  .log td.bay { flex: 1 1 0; min-width: 0; max-width: max-content; overflow: hidden; text-overflow: ellipsis }
  .log td:is(.island, .arrived, .departed, .nights) { color: var(--muted-foreground); font-size: .8rem }
  .log td:is(.arrived, .departed, .nights) { order: 2 }
  .log td.arrived::after { content: " –" }
  .log td.departed::after { content: " ·" }
  .log td.nights span::after { content: " nights" }
  .log td.nights .one::after { content: " night" }
}
