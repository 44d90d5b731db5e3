.player { display: flex; flex: 0 1 30rem; align-items: center; gap: 0.75rem; }
.time { flex: 1; width: 3rem; min-width: 0; }
.player button { flex: none; width: 5.2rem; margin-inline-start: auto; }

.moment {
  min-width: 8.2rem;
  font-size: 0.875rem;
  font-variant-numeric: tabular-nums;
  white-space: nowrap;
}

.timeline { position: relative; cursor: crosshair; }

/* The line has a layer of its own, so that moving it doesn't repaint the diagram. */
.now {
  position: absolute;
  inset-inline: 0;
  border-top: 2px solid var(--foreground);
  translate: 0 -1px;
  will-change: transform;
}

@media print {
  .player, .now { display: none; }
}
