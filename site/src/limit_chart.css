.chart { height: 13rem; }
.fits { fill: var(--good); opacity: 0.13; }
.overloaded { fill: var(--bad); opacity: 0.13; }
.entered { stroke: var(--foreground); stroke-width: 2; }
.curve { stroke: var(--end); stroke-width: 2.5; stroke-linejoin: round; }
.junction { stroke: var(--end); stroke-width: 1.5; stroke-dasharray: 7 5; }

.key-entered { --end: var(--foreground); }

.key-fits::before, .key-overloaded::before {
  height: 0.8rem;
  border: 0;
  background: var(--good);
  opacity: 0.25;
}

.key-overloaded::before { background: var(--bad); }
