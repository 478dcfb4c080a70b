#sky {
  width: 6.25rem;
  height: 6.25rem;
  overflow: visible;
  border-radius: 50%;
  cursor: grab;
  touch-action: none;
}

h2, p { text-align: center; }

.sky { fill: #6b3522; stroke: #94543a; }
.ring { fill: none; stroke: #94543a; stroke-dasharray: 1 3; }
.shadow { stroke: #24120d; stroke-width: 5; stroke-linecap: round; }
.post { fill: var(--dust); }
.sun { fill: #fff3cf; filter: drop-shadow(0 0 5px #ffb347); }
