.shift-verdict .good { color: var(--good); }
.shift-verdict .bad { color: var(--bad); }

.shift-limit { display: flex; flex-wrap: wrap; align-items: center; gap: 0.4rem 1.1rem; }
.shift-limit .figures { display: block; }
.shift-limit p { flex: 1 1 15rem; }
