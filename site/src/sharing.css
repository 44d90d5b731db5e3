.damaged { justify-items: start; border-color: var(--bad); }
.damaged p { font-weight: 700; }
