.stage {
  position: relative;
  display: grid;
  align-content: center;
  padding: 1.5rem 0.5rem 2.75rem;
  overflow: hidden;
  border-radius: var(--radius);
  background: radial-gradient(farthest-corner at var(--lamp-x) var(--lamp-y), #5a2228, #2d1116 55%, #160a0d);
  box-shadow: inset 0 0 4rem rgb(0 0 0 / 0.55);
}

.coins {
  display: grid;
  grid-template-columns: 1fr 1fr;
  border-radius: var(--radius);
  cursor: grab;
  touch-action: none;
  user-select: none;
}

.coins:active { cursor: grabbing }

figure { margin: 0 }

canvas {
  display: block;
  width: 100%;
  max-width: max(20rem, 100dvh - 29.75rem);
  margin-inline: auto;
}

figcaption {
  color: #c9a994;
  font: 0.8rem var(--font-heading);
  letter-spacing: 0.22em;
  text-align: center;
  text-transform: uppercase;
}

.lamp {
  position: absolute;
  top: clamp(1.4rem, var(--lamp-y), 100% - 1.4rem);
  left: clamp(1.4rem, var(--lamp-x), 100% - 1.4rem);
  display: grid;
  place-items: center;
  width: 2.4rem;
  height: 2.4rem;
  border-radius: 50%;
  background: radial-gradient(#fffaf0, #ffdf9e);
  box-shadow: 0 0 1.2rem 0.25rem rgb(255 205 130 / 0.55);
  color: #7a4a12;
  font-size: 1.15rem;
  translate: -50% -50%;
  cursor: move;
  touch-action: none;
}

footer {
  position: absolute;
  inset: auto 0.5rem 0.4rem 1rem;
  display: flex;
  align-items: center;
  gap: 0.25rem;
  color: #c9a994;
  font-size: 0.82rem;
}

footer p {
  flex: 1;
  margin: 0;
}

.notice {
  pointer-events: none;
  position: absolute;
  inset: 0;
  align-content: center;
  color: #c9a994;
  font: italic 1.2rem var(--font-heading);
  text-align: center;
}

/* On a narrow screen the coin stays in sight while the choices scroll beneath it. */
@media (width < 60rem) {
  .stage {
    position: sticky;
    top: 0;
    z-index: 2;
    padding: 1.25rem 0 2.5rem;
  }

  canvas { max-width: 34dvh }

  .lamp {
    width: 1.9rem;
    height: 1.9rem;
    font-size: 0.95rem;
  }
}

@media (width >= 60rem) and (height >= 67.5rem) {
  canvas { max-width: min(78dvh, 100dvh - 19rem) }
}
