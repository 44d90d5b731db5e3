strong { font-size: 1.9rem; font-weight: 700; line-height: 1.2; }
