.choice {
  display: block;
  margin: 0;
  padding: 0;
  border: 0;
}

legend {
  margin-bottom: 0.3rem;
  padding: 0;
  color: var(--muted-foreground);
  font-size: 0.8rem;
  font-weight: 500;
}

.chips {
  display: flex;
  gap: 0.25rem;
}

.chips label {
  position: relative;
  display: block;
  flex: auto;
  padding: 0.35rem 0.2rem;
  border: 1px solid var(--border);
  border-radius: 6px;
  font-size: 0.82rem;
  font-weight: 400;
  text-align: center;
  cursor: pointer;
}

/* The radio button covers its chip unseen, so it still takes the clicks and the keys. */
.chips input {
  position: absolute;
  inset: 0;
  width: 100%;
  height: 100%;
  margin: 0;
  opacity: 0;
  cursor: inherit;
}

.chips label:hover { background: var(--muted) }

.chips label:has(:checked) {
  border-color: var(--gilt);
  background: color-mix(in srgb, var(--gilt) 16%, transparent);
  color: var(--gilt);
}

.chips label:has(:focus-visible) {
  outline: 2px solid var(--ring);
  outline-offset: 1px;
}

.dial {
  display: grid;
  grid-template-columns: auto 1fr;
  gap: 0.25rem 1rem;
  font-size: 0.82rem;
}

.dial label {
  color: var(--muted-foreground);
  font-size: 0.8rem;
}

.dial output { text-align: end }

.dial input {
  grid-column: 1 / -1;
  width: 100%;
}
