@import "stet/look";

@palette { color: #e8894a; gray: warm }

:root {
  --font-size: 14px;
  --night: #1a100e;
  --cream: #ffeedd;
  --amber: #f5a866;
  --dust: #c4a594;
  --rust: #3d271f;
  --glass: rgb(36 21 17 / 0.85);
}

html, body { background: var(--night); }

main {
  position: relative;
  display: grid;
  grid-template: minmax(16rem, 1fr) auto / minmax(0, 1fr);
  height: 100dvh;
  background: var(--night);
}

/* The header lies over the sand, and a line can be swept between its controls. */
main > header {
  position: absolute;
  inset: 0 0 auto;
  z-index: 1;
  display: flex;
  align-items: center;
  gap: 0.5rem;
  padding: 0.7rem 1.25rem 1.6rem;
  background: linear-gradient(rgb(26 10 6 / 0.7), rgb(26 10 6 / 0.3) 55%, transparent);
  pointer-events: none;
}

h1 {
  margin: 0 auto 0 0;
  color: var(--cream);
  font-size: 1.05rem;
  font-weight: 600;
  letter-spacing: 0.2em;
  text-transform: uppercase;
}

.dock {
  display: grid;
  grid-template-columns: minmax(26rem, 1fr) auto auto auto;
  gap: 1rem 1.75rem;
  padding: 0.8rem max(1.25rem, 50% - 45rem) 0.9rem;
  border-top: 1px solid #452a20;
  color: var(--cream);
}

.panel {
  display: flex;
  flex-direction: column;
  justify-content: space-between;
  gap: 0.45rem;
  min-width: 0;
}

.panel h2 {
  margin: 0;
  color: var(--amber);
  font-size: 0.72rem;
  font-weight: 600;
  letter-spacing: 0.16em;
  line-height: 1.8rem;
  text-transform: uppercase;
}

.panel p {
  margin: 0;
  color: var(--dust);
  font-size: 0.8rem;
  font-variant-numeric: tabular-nums;
}

.panel b { color: var(--cream); }

.choices {
  display: flex;
  flex-wrap: wrap;
  align-items: center;
  gap: 0.3rem;
}

.toasts { --toasts-inset: 3.75rem 1.25rem auto auto; }

.toolbar {
  display: flex;
  gap: 0.35rem;
  pointer-events: auto;
}

.toolbar select {
  width: auto;
  border-color: transparent;
  background-color: var(--glass);
}

main button:not(.primary, [aria-pressed="true"]) { background: var(--rust); color: var(--cream); }
main button:not(.primary, [aria-pressed="true"], :disabled, [aria-disabled="true"]):hover {
  background: #5a382b;
}

main button[aria-pressed="true"] { background: var(--amber); color: var(--night); }

/* On a tablet the tread gets a row to itself. */
@media (width < 1100px) {
  .dock { grid-template-columns: 1fr auto auto; }
  .dock > :first-child { grid-column: 1 / -1; }
}

/* On a phone the sand keeps most of the screen, and the page scrolls to the rest. */
@media (width < 720px), (height < 560px) {
  main { grid-template-rows: max(58svh, 17rem) auto; height: auto; min-height: 100dvh; }
}

@media (width < 720px) {
  main > header { flex-wrap: wrap; padding-inline: 0.75rem; }
  h1 { font-size: 0.9rem; }
  .toolbar { width: 100%; }
  .toolbar select { flex: 1; min-width: 0; }
  .dock { grid-template-columns: 1fr auto; padding-inline: 0.75rem; }
  .dock > :nth-child(2) { grid-column: 1 / -1; }
}
