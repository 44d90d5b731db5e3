.hour { font-weight: 700; }
.bad { color: var(--bad); font-weight: 700; }
.unbroken { white-space: pre; }
