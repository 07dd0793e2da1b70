.darkroom {
  width: min(100vw - 1rem, (100dvh - 9rem) * 1.5 + 2rem, 80rem);
  min-width: min(100vw - 1rem, 22rem);
  max-width: none;
  padding: 1rem;
}

.print {
  position: relative;
  background: #160a0d;
}

canvas {
  display: block;
  width: 100%;
}

.print p {
  position: absolute;
  inset: 0;
  align-content: center;
  color: #c9a994;
  font: italic 1.2rem var(--font-heading);
  text-align: center;
}

.beneath {
  display: flex;
  flex-wrap: wrap;
  align-items: end;
  gap: 0.5rem;
}

.beneath :global(fieldset) {
  flex: 0 1 15rem;
  margin-inline-end: 1rem;
}

.beneath .row { margin-inline-start: auto }
