.bar { display: flex; gap: 2px; height: 1.1rem; border-radius: 0.3rem; overflow: hidden; }
.bar div { flex-basis: 0; background: var(--end); }

.all-stopped {
  --end: repeating-linear-gradient(135deg, var(--muted-foreground) 0 2px, var(--muted) 2px 6px);
}

.phases { --figure-size: 1.9rem; }

.phases dt::before {
  content: "";
  display: inline-block;
  width: 0.7rem;
  height: 0.7rem;
  margin-right: 0.4rem;
  border-radius: 2px;
  background: var(--end);
}

.slow, .stop {
  padding: 0.15rem 0.45rem;
  border-radius: 0.25rem;
  font-size: 0.75rem;
  font-weight: 700;
}

.slow { background: var(--slow); color: #111; }
.stop { background: var(--stop); color: #fff; }
