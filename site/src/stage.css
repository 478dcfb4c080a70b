.stage {
  position: relative;
  overflow: hidden;
  background: #2b1712;
}

canvas {
  position: absolute;
  width: 100%;
  height: 100%;
  cursor: crosshair;
  touch-action: none;
}

.notice {
  position: absolute;
  inset: 50% 1rem auto;
  color: var(--dust);
  text-align: center;
  pointer-events: none;
}

.hint {
  position: absolute;
  inset: auto 0 0.75rem;
  display: flex;
  align-items: center;
  gap: 0.75rem;
  width: fit-content;
  max-width: calc(100% - 16rem);
  margin: 0 auto;
  padding: 0.4rem 0.9rem;
  border-radius: var(--radius);
  background: var(--glass);
  color: var(--cream);
  pointer-events: none;
}

.hint button {
  flex: none;
  margin-right: -0.5rem;
  pointer-events: auto;
}

canvas.pans { cursor: grab; }
canvas.arranges { cursor: default; }
canvas:focus-visible { outline-offset: -2px; }
.hint.for-keys { inset: 6rem 0 auto; }
canvas:not(:focus-visible) + .for-keys { display: none; }

.tools {
  position: absolute;
  inset: auto auto 0.5rem 0.5rem;
}

@media (width < 900px) {
  .hint { bottom: 3.75rem; max-width: calc(100% - 1rem); font-size: 0.8rem; }
}
