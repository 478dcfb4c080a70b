dl {
  display: grid;
  grid-template-columns: 4.4rem 4.4rem;
  gap: 0.55rem 0.3rem;
  margin: 0;
  font-variant-numeric: tabular-nums;
}

dl div { display: flex; align-items: center; gap: 0.4rem; }
dt, dd { margin: 0; color: inherit; }

svg {
  display: block;
  width: 1.35rem;
  fill: none;
  stroke: currentColor;
  stroke-width: 1.6;
  stroke-linecap: round;
}

.panel .slipping { color: #ff8f6b; }
.slipping circle { stroke-dasharray: 2 3; }
