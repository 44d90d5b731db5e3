.verdict {
  --tone: var(--good);
  display: flex;
  flex-wrap: wrap;
  align-items: center;
  gap: 0.3rem 0.7rem;
  padding: 0.7rem 1.15rem;
  border: 1px solid color-mix(in srgb, var(--tone) 35%, var(--card));
  border-radius: 0.75rem;
  background: color-mix(in srgb, var(--tone) 9%, var(--card));
  color: var(--tone);
}

.verdict.bad { --tone: var(--bad); }
.verdict :global(svg) { flex: none; width: 1.4rem; height: 1.4rem; }
.verdict :global(a) { margin-left: auto; color: var(--foreground); }
.verdict :global(p) { flex: 1 1 15rem; margin: 0; color: var(--foreground); }
.verdict :global(strong) { color: var(--tone); }
.verdict :global(small) { display: block; color: var(--muted-foreground); }
