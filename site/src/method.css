.steps {
  display: grid;
  grid-template-columns: repeat(auto-fit, minmax(12rem, 1fr));
  gap: 0.75rem 1.5rem;
  margin: 0;
  font-size: 0.875rem;
}

.steps dt { color: var(--foreground); font-weight: 700; }
.steps dd { margin: 0; }
.figures { --figure-size: 0.95rem; }
