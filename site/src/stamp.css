.stamp, .last-known { color: var(--warning) }
:is(.stamp, .last-known).fresh { color: var(--success) }
:is(.stamp, .last-known).faded { color: var(--muted-foreground) }

.stamp {
  display: grid;
  flex: none;
  align-self: start;
  width: 7.75rem;
  padding: .4rem .25rem;
  border: 4px double currentColor;
  border-radius: .5rem;
  line-height: 1.3;
  text-align: center;
  rotate: -2deg;
}
.stamp.faded { border: 2px dashed currentColor }
.stamp small { color: inherit; font-size: .65rem; font-weight: 600; letter-spacing: .1em; text-transform: uppercase }
.stamp time { font-family: var(--font-heading); font-weight: 700; white-space: nowrap }
.stamp .age { font-size: .75rem; letter-spacing: 0; text-transform: none }

.last-known { white-space: nowrap }
.last-known time { font-family: var(--font-heading); font-weight: 700 }
.last-known small { color: inherit }

@media (width < 40rem) {
  .stamp { display: flex; flex-wrap: wrap; align-items: baseline; gap: 0 .5rem; width: fit-content; padding: .15rem .6rem; rotate: -1deg }
}
