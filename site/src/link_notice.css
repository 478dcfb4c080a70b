/* It has a row of its own under the sand, so that it can't cover anything. */
section {
  display: flex;
  flex-wrap: wrap;
  align-items: center;
  justify-content: center;
  gap: 0.4rem 1rem;
  padding: 0.4rem 0.75rem;
  border-top: 2px solid var(--amber);
  background: #2b1712;
  color: var(--cream);
}

p { margin: 0; font-size: 0.85rem; text-align: center; }
b { color: var(--amber); }
