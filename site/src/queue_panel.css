.ends {
  display: grid;
  grid-template-columns: repeat(auto-fit, minmax(min(19rem, 100%), 1fr));
  gap: 1rem;
}

.ends h2 { color: var(--end); }
.ends .bad { color: var(--bad); }
