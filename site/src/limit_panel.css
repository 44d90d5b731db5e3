.answer { display: flex; flex-wrap: wrap; align-items: center; gap: 0.4rem 1.1rem; }
.answer strong { font-size: 1.9rem; font-weight: 700; line-height: 1.2; }
.answer p { flex: 1 1 15rem; }
