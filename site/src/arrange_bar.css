/* It has a row of its own, which keeps its height, so that picking doesn't shift the sand. */
section {
  display: flex;
  flex-wrap: wrap;
  justify-content: center;
  gap: 0.4rem 1.5rem;
  padding: 0.4rem 0.5rem;
  background: #2b1712;
}

/* Quick taps mustn't zoom the page. */
button { touch-action: manipulation; }

.picker { display: flex; align-items: center; min-width: 0; }
.picker button { flex: none; }
.next-rock { margin-inline-start: 0.3rem; }

p {
  width: 13rem;
  min-width: 0;
  margin: 0;
  color: var(--cream);
  font-size: 0.85rem;
  font-variant-numeric: tabular-nums;
  text-align: center;
  white-space: nowrap;
}

b { color: var(--amber); }

/* On a phone each word goes under its icon, so that the buttons make one row. */
@media (width < 720px) {
  .choices { flex: 1 0 100%; flex-wrap: nowrap; gap: 0.2rem; }

  .choices button {
    flex: auto;
    flex-direction: column;
    gap: 0.1rem;
    height: auto;
    padding: 0.35rem 0;
    font-size: 0.7rem;
  }
}
