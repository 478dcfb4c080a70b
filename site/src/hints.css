.hint {
  position: absolute;
  inset: auto 0 0.75rem;
  display: flex;
  align-items: center;
  gap: 0.75rem;
  width: fit-content;
  max-width: calc(100% - 16rem);
  margin: 0 auto;
  padding: 0.4rem 0.9rem;
  border-radius: var(--radius);
  background: var(--glass);
  color: var(--cream);
  pointer-events: none;
}

.hint button {
  flex: none;
  margin-right: -0.5rem;
  pointer-events: auto;
}

.hint.for-keys { inset: 6rem 0 auto; }
:global(canvas:not(:focus-visible)) + .for-keys { display: none; }

@media (width < 900px) {
  .hint { bottom: 3.75rem; max-width: calc(100% - 1rem); font-size: 0.8rem; }
}
