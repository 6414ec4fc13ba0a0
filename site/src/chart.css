.chart { position: relative }
svg { display: block; width: 100%; height: auto; border: 1px solid var(--border); border-radius: var(--radius); background: var(--selected) }
path { stroke-linejoin: round }
.grid { stroke: var(--primary-text); stroke-width: .5; opacity: .25 }
.shallows { fill: none; stroke: color-mix(in srgb, var(--ring) 22%, var(--selected)); stroke-width: 16 }
.land { fill: color-mix(in srgb, var(--warning-mark) 35%, var(--warning-soft)); stroke: var(--warning); stroke-width: .9 }
.land.chosen { fill: var(--primary); stroke: var(--primary); stroke-width: 2 }
.rose { fill: var(--primary-text); opacity: .45 }
.rose circle { fill: none; stroke: var(--primary-text) }
.rose text { font: 600 11px var(--font-heading); text-anchor: middle }

.label {
  position: absolute;
  display: flex;
  align-items: center;
  gap: .25rem;
  width: max-content;
  padding: .15rem .3rem;
  border-radius: 1rem;
  font: italic .78rem/1.15rem var(--font-heading);
  translate: 0 -50%;
}
.label.west { flex-direction: row-reverse; translate: -100% -50% }
.label:hover { background: var(--card) }
.label[aria-pressed=true] { background: var(--card); box-shadow: 0 0 0 1.5px var(--primary) }
.label b { min-width: 1.15rem; border-radius: 1rem; background: var(--primary); color: var(--primary-foreground); font: 600 .7rem/1.15rem var(--font-sans); text-align: center }
