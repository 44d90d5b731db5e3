.answer { display: flex; flex-wrap: wrap; align-items: center; gap: 0.4rem 1.1rem; }
.answer p { flex: 1 1 15rem; }
