.chart { display: grid; gap: 0; margin-inline: 0; padding: 1rem 0.5rem }

.lane {
  display: grid;
  grid-template-columns: 12rem minmax(0, 1fr) 8.5rem;
  column-gap: 1rem;
  align-items: center;
  padding-inline: 0.75rem;
  border-radius: var(--radius);
  color: inherit;
  text-decoration: none;
}
a.lane:hover { background: var(--muted) }

.who { padding-block: 0.45rem; line-height: 1.3 }
.who small { display: block; color: var(--muted-foreground) }

.track { position: relative; display: flex; align-items: center; align-self: stretch; min-height: 1.6rem }
a .track { border-left: 2px solid var(--foreground) }
.rule { position: absolute; inset-block: 0; border-left: 1px solid var(--border) }

/* A bar is a beam of light, which ends at a lens. */
.bar {
  position: relative;
  height: 0.7rem;
  background: linear-gradient(to right, color-mix(in srgb, var(--tone) 22%, transparent), var(--tone));
  print-color-adjust: exact;
}
.bar::after {
  content: "";
  position: absolute;
  inset: -0.5rem -0.3rem -0.5rem auto;
  width: 0.6rem;
  border-radius: 50%;
  background: var(--tone);
}
.bar.runs-on { background: linear-gradient(to right, var(--tone), transparent) }
.bar.runs-on::after { content: none }

.axis { color: var(--muted-foreground); font-size: 0.8rem }
.today { color: var(--foreground); font-weight: 600 }
.tick { position: absolute; translate: -50% }

.toll { display: flex; align-items: center; gap: 0.6rem }
.toll strong { min-width: 1.5rem; font-size: 1.35rem; font-variant-numeric: tabular-nums; text-align: end }
.dots { display: flex; flex-wrap: wrap; gap: 0.2rem; max-width: 5rem }
.dots i { width: 0.6rem; height: 0.6rem; border-radius: 50%; background: var(--tone) }

@media (max-width: 48rem) {
  .lane { grid-template-columns: minmax(0, 1fr) auto; padding-bottom: 0.4rem }
  .track { grid-area: 2 / 1 / 3 / 3 }
  .toll { flex-direction: row-reverse }
  .tick:nth-child(even) { display: none }
}
