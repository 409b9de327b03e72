.timeline { display: grid; grid-template-columns: fit-content(14rem) 1fr; align-items: center; column-gap: 1.25rem }
.timeline a { color: inherit; font-weight: 500; text-decoration: none; overflow-wrap: anywhere }
.timeline a:hover { text-decoration: underline }

.month-names {
  grid-column: -2;
  display: grid;
  grid-template-columns: repeat(12, minmax(0, 1fr));
  padding-bottom: 0.4rem;
  color: var(--muted-foreground);
  font-size: 0.75rem;
  text-align: center;
}

/* The marks and the months' lines are backgrounds, which a printout would otherwise leave out. */
.track {
  position: relative;
  height: 2.25rem;
  border-right: 1px solid var(--border);
  background: linear-gradient(to right, var(--border) 1px, transparent 0) 0 0 / calc(100% / 12);
  print-color-adjust: exact;
}

.track:nth-of-type(even) { background-color: var(--muted) }
.track span { position: absolute; top: 50%; translate: 0 -50% }
.past { height: 100%; background: var(--foreground); opacity: 0.08 }
.closed { height: 100% }
.closed, .legend .key-closed::before { background: color-mix(in srgb, var(--foreground) 24%, transparent) }
.leeway { height: 0.4rem; border-radius: 1rem; background: var(--tone); opacity: 0.3 }

.track .change {
  width: 0.7rem;
  aspect-ratio: 1;
  translate: -50% -50%;
  border: 2px solid var(--input);
  border-radius: 50%;
  background: var(--background);
}

.track .first { width: 1.15rem; border-color: var(--background); background: var(--tone) }

.key-first { --key: var(--chart-1) }
.legend .key-leeway::before { width: 1.3rem; height: 0.4rem; border-radius: 1rem; background: var(--chart-1); opacity: 0.3 }
.legend .key-closed::before { height: 0.9rem; border-radius: 0 }
.key-next::before { border: 2px solid var(--input) }

@media (max-width: 40rem) {
  .timeline { grid-template-columns: 1fr }
  .timeline a { margin-top: 0.5rem }
  .track { height: 1.5rem; background-color: var(--muted) }
}
