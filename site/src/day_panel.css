.windows, .hours { margin: 0; padding: 0; list-style: none; }
.windows { display: flex; flex-wrap: wrap; gap: 0.5rem; }

.windows li {
  --tone: var(--good);
  margin: 0;
  padding: 0.3rem 0.7rem;
  border: 1px solid color-mix(in srgb, var(--tone) 35%, var(--card));
  border-radius: var(--radius);
  background: color-mix(in srgb, var(--tone) 9%, var(--card));
  color: var(--tone);
  font-weight: 700;
}

.windows .none { --tone: var(--bad); }

.hours { columns: 22rem 2; column-gap: 1.5rem; font-size: 0.8rem; }

.hours li {
  position: relative;
  display: grid;
  grid-template-columns: 2.6rem minmax(0, 1fr) 7.6rem;
  align-items: center;
  gap: 0.5rem;
  height: 2.4rem;
  margin: 0;
  padding-inline: 0.3rem;
  border-top: 1px solid var(--border);
  line-height: 1.15;
  break-inside: avoid;
}

.hour { color: var(--muted-foreground); text-align: right; font-variant-numeric: tabular-nums; }
button.hour { position: static; justify-content: end; color: var(--foreground); font-weight: 700; }

/* The hour's whole row is its button. */
button.hour::after { content: ""; position: absolute; inset: 0; }

.bars { display: grid; grid-template-columns: 3.1rem minmax(0, 1fr); align-items: center; }
.volume { color: var(--end); font-size: 0.72rem; white-space: nowrap; }
.length { height: 0.55rem; border-radius: 0 2px 2px 0; background: var(--end); }

.outcome { display: flex; grid-column: 3; align-items: center; gap: 0.35rem; }
.outcome :global(svg) { flex: none; width: 1rem; height: 1rem; }
.good { color: var(--good); }
.bad { color: var(--bad); }

@media screen {
  .chosen, .hours li:has(button:hover) { background: var(--muted); }
}
