.shift-verdict .good { color: var(--good); }
.shift-verdict .bad { color: var(--bad); }

dl.figures { display: block; }
