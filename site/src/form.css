form { display: grid; gap: 1.25rem; }

fieldset {
  display: grid;
  grid-template-columns: repeat(auto-fill, minmax(8rem, 1fr));
  align-items: start;
  gap: 0.6rem 0.75rem;
  margin: 0;
  padding: 0;
  border: 0;
}

legend, summary { font-weight: 700; }
legend { margin-bottom: 0.5rem; padding: 0; }
details { border: 0; }
details fieldset { margin-top: 0.75rem; }
.entry { display: grid; grid-template-columns: minmax(0, 1fr); gap: 0.2rem; }
.danger { color: var(--bad); }
label { font-size: 0.82rem; font-weight: 400; }
input:not([role="switch"]) { width: 100%; min-width: 0; font-size: 1rem; font-weight: 600; }
::placeholder { font-weight: 400; }
.unit { white-space: nowrap; }
.hint { grid-column: 1 / -1; color: var(--muted-foreground); }
.counts, .rounding { grid-column: 1 / -1; }
textarea { width: 100%; min-width: 0; max-height: 11rem; font-size: 1rem; font-weight: 600; }
