.timeline {
  --labels: 13.5rem;
  --line: 2.75rem;
  display: grid;
  gap: .5rem;
  margin: 0;
  print-color-adjust: exact;
}

.axis { position: relative; height: 1.4rem; margin-inline: calc(var(--labels) + 1rem) 1rem }
.axis span {
  position: absolute;
  bottom: 0;
  padding-left: .3rem;
  border-left: 1px solid var(--muted-foreground);
  color: var(--muted-foreground);
  font-size: .75rem;
  line-height: 1.15;
  max-width: 14%;
}

.lane {
  padding: .6rem 1rem .4rem;
  border-radius: var(--radius);
  background: color-mix(in oklab, var(--tint) 8%, var(--card));
  break-inside: avoid;
}

.lane header { display: flex; flex-wrap: wrap; align-items: center; gap: .1rem .6rem; margin-bottom: .15rem }
.origin { font-size: .8rem }
.lane h3 { display: flex; align-items: center; gap: .5rem; margin: 0; font-size: .95rem }
.lane h3 > :global(svg) { color: var(--tint) }
.lane ol { margin: 0; padding: 0; list-style: none }
.lane li { display: grid; grid-template-columns: var(--labels) 1fr; align-items: center; min-height: var(--line); margin: 0 }
.lane strong { font-weight: 550 }
.lane .titled { padding-inline-end: .75rem }

.track { position: relative; height: 1rem }
.track i { position: absolute }
.bar { height: 1rem; min-width: 5px; border-radius: 3px; background: var(--tint) }
.bar.kept {
  border-left: 5px solid var(--tint);
  background: repeating-linear-gradient(120deg, var(--tint) 0 3px, transparent 3px 7px);
  mask-image: linear-gradient(to right, #000 40%, #0002);
}

/* The dotted line drops from the end of the bar above, and runs on to this one. */
.at-home { border-bottom: 2px dotted var(--tint) }
.track .at-home {
  bottom: calc(50% - 1px);
  height: calc(var(--line) - .5rem);
  margin-left: -3px;
  border-left: 2px dotted var(--tint);
  border-bottom-left-radius: .4rem;
}

figcaption { --tint: var(--muted-foreground); display: flex; flex-wrap: wrap; gap: .25rem 1.25rem; color: var(--tint); font-size: .8rem }
figcaption span { display: flex; align-items: center; gap: .4rem }
figcaption i { width: 1.6rem }
figcaption .bar { height: .6rem }

@media (max-width: 40rem) {
  .timeline { --labels: 0rem }
  .axis span { font-size: .65rem }
  .lane li { grid-template-columns: 1fr; gap: .2rem; padding-block: .25rem .4rem }
  .track .at-home { height: 0; border-left: 0 }
}
