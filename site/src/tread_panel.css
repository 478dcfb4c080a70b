input {
  flex: 1 1 6rem;
  width: 6rem;
  min-height: 0;
  height: 1.8rem;
  margin: 0 0.3rem 0 0.5rem;
}

#tread {
  width: 100%;
  height: auto;
  min-height: 5.5rem;
  max-height: 7rem;
  cursor: crosshair;
  touch-action: none;
}

.gaps { fill: #3a251e; }
.cleats { fill: var(--amber); }
.cursor { fill: none; stroke-width: 1; }
#tread:focus-visible .cursor { stroke: #9fe8ff; }
.for-keys, #tread:focus-visible + p .for-pointer { display: none; }
#tread:focus-visible + p .for-keys { display: inline; }
p.warning { color: #ffd166; }

@media (width < 720px) {
  input { flex-basis: 75%; height: 2.25rem; margin-right: 0; }
  button:not(.icon) { flex: auto; padding-inline: 0.35rem; }
}
