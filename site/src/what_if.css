.entered { font-weight: 700; }
