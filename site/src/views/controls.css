.dial {
  display: grid;
  grid-template-columns: auto 1fr;
  gap: 0.25rem 1rem;
  font-size: 0.82rem;
}

.dial label {
  color: var(--muted-foreground);
  font-size: 0.8rem;
}

.dial output { text-align: end }

.dial input {
  grid-column: 1 / -1;
  width: 100%;
}
