/* It has a row of its own, which keeps its height, so that picking doesn't shift the sand. */
section {
  display: flex;
  flex-wrap: wrap;
  justify-content: center;
  gap: 0.4rem 1.5rem;
  padding: 0.4rem 0.5rem;
  background: #2b1712;
}

.picker { display: flex; align-items: center; }

p {
  width: 13rem;
  margin: 0;
  color: var(--cream);
  font-size: 0.85rem;
  font-variant-numeric: tabular-nums;
  text-align: center;
  white-space: nowrap;
}

b { color: var(--amber); }
