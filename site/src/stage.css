.stage {
  position: relative;
  overflow: hidden;
  background: #2b1712;
}

canvas {
  position: absolute;
  width: 100%;
  height: 100%;
  cursor: crosshair;
  touch-action: none;
}

.notice {
  position: absolute;
  inset: 50% 1rem auto;
  color: var(--dust);
  text-align: center;
  pointer-events: none;
}

canvas.pans { cursor: grab; }
canvas.arranges { cursor: default; }
canvas:focus-visible { outline-offset: -2px; }

.tools {
  position: absolute;
  inset: auto auto 0.5rem 0.5rem;
}
