.road {
  --verge: light-dark(#e3ebd8, #1d271c);
  display: block;
  width: 100%;
  height: 156px;
  border-radius: 0.4rem 0.4rem 0 0;
  background: var(--verge);
}

.road svg { overflow: visible; }
text { text-anchor: middle; font-weight: 700; }

.asphalt { fill: #3b3e45; }
.center-line { stroke: #e9c44a; stroke-width: 1.5; stroke-dasharray: 9 7; }
.works { fill: #8a6a48; }
.cone { fill: var(--slow); }

/* The asphalt is dark in either theme, so the vehicles have their ends' lighter colors. */
.end-a .vehicle { fill: #8cc4ff; }
.end-b .vehicle { fill: #f0acf2; }

.paddle { fill: var(--stop); stroke: #fff; stroke-width: 1.5; }
.paddle.slow { fill: var(--slow); }
.word { fill: #fff; font-size: 11px; }
.slow + .word { fill: #111; }
.letter { fill: var(--end); stroke: var(--verge); stroke-width: 4; paint-order: stroke; font-size: 20px; }
.name { fill: var(--foreground); font-size: 11px; }
