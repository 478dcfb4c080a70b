.stage {
  position: relative;
  overflow: hidden;
  background: #2b1712;
}

canvas {
  position: absolute;
  width: 100%;
  height: 100%;
  cursor: crosshair;
  touch-action: none;
}

.notice {
  position: absolute;
  inset: 50% 1rem auto;
  color: var(--dust);
  text-align: center;
  pointer-events: none;
}
