.tray {
  display: flex;
  align-items: start;
  gap: 0.25rem 0.75rem;
}

.tray .chips {
  display: grid;
  flex: 1;
  grid-template-columns: repeat(auto-fill, minmax(max(4.25rem, 100% / 6 - 0.25rem), 1fr));
}

.tray .chips label {
  padding: 0.2rem;
  font: 0.8rem/1.15 var(--font-heading);
  overflow: clip;
  overflow-wrap: anywhere;
}

.buttons {
  display: grid;
  gap: 0.25rem;
}

.buttons button { justify-content: start }

/* This is as wide as the largest coin that there could be. */
.bed {
  display: grid;
  place-items: center;
  width: 3.5rem;
  height: 3.5rem;
  margin-inline: auto;
}
