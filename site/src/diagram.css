.diagram { height: 27rem; }
.closure { fill: var(--foreground); opacity: 0.045; }
.band { fill: var(--end); opacity: 0.15; }
.standing { fill: var(--end); opacity: 0.45; }
.trips { stroke: var(--end); }
.arriving { stroke-width: 0.7; opacity: 0.6; }
.crossing { stroke-width: 1.3; }
.leaving { stroke-width: 0.7; opacity: 0.2; }
.held { stroke: var(--stop); stroke-width: 4; }
.open { stroke: var(--slow); stroke-width: 5; }
.surge { stroke: var(--end); stroke-width: 2; stroke-dasharray: 2 3; }
.junction { stroke: var(--foreground); stroke-width: 1.5; stroke-dasharray: 7 5; }

.key-standing::before { height: 0.8rem; border: 0; background: currentColor; opacity: 0.4; }
.key-held::before { border-top: 4px solid var(--stop); }
.key-open::before { border-top: 4px solid var(--slow); }
