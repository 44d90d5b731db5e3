@import "stet/look";

@palette { color: #e8690b; gray: neutral; buttons: ink }

:root {
  --radius: 0.5rem;
  --asphalt: #141517;
  --slow: #ff9d2e;
  --stop: #c8202b;
  --bad: light-dark(#b91c27, #ff8a8f);
  --good: light-dark(#17703c, #62d18f);
}

body { background: light-dark(#f3f1ec, #0d0d0e); }

/* Each end keeps its color everywhere on the page. */
.end-a { --end: light-dark(#1565c0, #6db3ff); }
.end-b { --end: light-dark(#9a2f9e, #e79aea); }

.masthead, .worksheet { padding-inline: max(1rem, 50% - 41rem); }

.masthead {
  display: flex;
  flex-wrap: wrap;
  align-items: center;
  gap: 0.75rem 1.1rem;
  padding-block: 0.9rem 1.2rem;
  background:
    repeating-linear-gradient(135deg, var(--slow) 0 14px, #fff 14px 28px) bottom / 100% 6px no-repeat,
    var(--asphalt);
}

.masthead hgroup { flex: 1 1 14rem; }
.masthead h1 { font-size: 1.45rem; font-weight: 800; }
.masthead p { margin: 0; }

.sign {
  display: grid;
  place-items: center;
  width: 2.4rem;
  height: 2.4rem;
  margin-inline: 0.4rem;
  border-radius: 0.3rem;
  outline: 1.5px solid #111;
  outline-offset: -3.5px;
  background: var(--slow);
  color: #111;
  rotate: 45deg;
}

.sign svg { width: 1.3rem; height: 1.3rem; stroke-width: 2.6; rotate: -45deg; }

.worksheet, .answers, .results { display: grid; grid-template-columns: minmax(0, 1fr); gap: 1rem; }
.worksheet { align-items: start; padding-block: 1rem 3rem; }

@media screen and (min-width: 58rem) {
  .worksheet { grid-template-columns: 21rem minmax(0, 1fr); }

  .worksheet > form {
    position: sticky;
    top: 1rem;
    max-height: calc(100dvh - 2rem);
    overflow-y: auto;
  }
}

.panel {
  --background: var(--card);
  display: grid;
  grid-template-columns: minmax(0, 1fr);
  align-content: start;
  gap: 0.75rem;
  padding: 1rem 1.15rem;
  border: 1px solid var(--border);
  border-radius: 0.75rem;
  background: var(--card);
}

.panel > header {
  display: flex;
  flex-wrap: wrap;
  align-items: center;
  justify-content: space-between;
  gap: 0.2rem 1rem;
}

.panel h2 { margin: 0; font-size: 1.05rem; font-weight: 700; }
.panel p { margin: 0; }
.panel > header p, .note { color: var(--muted-foreground); font-size: 0.875rem; }
.panel strong { color: var(--foreground); }

.figures {
  display: grid;
  grid-template-columns: repeat(auto-fit, minmax(7rem, 1fr));
  gap: 0.6rem 0.75rem;
  margin: 0;
}

.figures dt { color: var(--muted-foreground); font-size: 0.82rem; }

.figures dd {
  margin: 0;
  font-size: var(--figure-size, 1.3rem);
  font-weight: 700;
  line-height: 1.2;
}

.verdicts {
  display: grid;
  grid-template-columns: repeat(auto-fit, minmax(min(19rem, 100%), 1fr));
  gap: 1rem;
}

.answers > * { grid-area: 1 / 1; }

.unfinished {
  position: sticky;
  top: 1rem;
  z-index: 1;
  align-self: start;
  margin: 0;
  border-color: var(--bad);
  font-weight: 700;
}

.outdated { opacity: 0.5; }
.outdated .panel > *, .outdated .verdict { visibility: hidden; }

/* A plot is an SVG that stretches, with labels in HTML so that they don't. */
.axes { padding: 0 0.5rem 1.5rem 2.6rem; }
.plot { position: relative; }

.plot > svg {
  display: block;
  width: 100%;
  height: 100%;
  outline: 1px solid var(--border);
  fill: none;
}

.plot path { vector-effect: non-scaling-stroke; }
.plot .grid { stroke: var(--border); }

.tick {
  position: absolute;
  color: var(--muted-foreground);
  font-size: 0.72rem;
  white-space: nowrap;
}

.tick.left { right: calc(100% + 0.4rem); translate: 0 -50%; }
.tick.below { top: calc(100% + 0.3rem); translate: -50% 0; }

.legend {
  display: flex;
  flex-wrap: wrap;
  gap: 0.2rem 1.1rem;
  margin: 0;
  padding: 0;
  color: var(--muted-foreground);
  font-size: 0.8rem;
}

.legend li { display: flex; align-items: center; gap: 0.4rem; margin: 0; }

:where(.legend) li::before {
  content: "";
  width: 1.3rem;
  border-top: 2px solid var(--end, currentColor);
}

.key-dotted::before { border-top-style: dotted; }
.key-dashed::before { border-top-style: dashed; }

/* The flaggers' card has to fit a phone without scrolling. */
#card :is(th, td) { padding-inline: 0 0.4rem; }

/* The shift's table wraps, so that no column is cut off, least of all on paper. */
#shift-table :is(th, th *, td) { white-space: normal; }
#shift-table :is(th, td) { padding-inline-end: 0.4rem; }

@media screen {
  .print-only { display: none; }
}

@media print {
  :root { font-size: 12px; print-color-adjust: exact; }
  body { background: none; }
  .screen-only, .tools, .worksheet > form { display: none; }
  .masthead { background: none; }
  .masthead h1, .masthead p { color: #111; }
  .masthead, .worksheet { padding: 0.5rem 0; }
  .panel { break-inside: avoid; }
}
