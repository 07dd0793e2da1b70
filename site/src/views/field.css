.field {
  display: grid;
  gap: 0.3rem;
}

label {
  color: var(--muted-foreground);
  font-size: 0.8rem;
}

input { font: 1rem var(--font-heading) }

.beneath {
  display: flex;
  align-items: start;
  gap: 0.25rem;
}

.beneath p {
  flex: 1;
  min-width: 0;
  font-size: 0.82rem;
  overflow-wrap: anywhere;
}
