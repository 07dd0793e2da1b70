.stage {
  position: relative;
  display: grid;
  grid-template-columns: 1fr 1fr;
  align-content: center;
  padding: 1.5rem 0.5rem;
  overflow: hidden;
  border-radius: var(--radius);
  background: radial-gradient(farthest-corner at 25% 10%, #5a2228, #2d1116 55%, #160a0d);
  box-shadow: inset 0 0 4rem rgb(0 0 0 / 0.55);
}

figure { margin: 0 }

canvas {
  display: block;
  width: 100%;
  max-width: 70dvh;
  margin-inline: auto;
}

figcaption {
  color: #c9a994;
  font: 0.8rem var(--font-heading);
  letter-spacing: 0.22em;
  text-align: center;
  text-transform: uppercase;
}

.notice {
  position: absolute;
  inset: 0;
  align-content: center;
  color: #c9a994;
  font: italic 1.2rem var(--font-heading);
  text-align: center;
}

/* On a narrow screen the coin stays in sight while the choices scroll beneath it. */
@media (width < 60rem) {
  .stage {
    position: sticky;
    top: 0;
    z-index: 2;
    padding: 0.5rem 0;
  }

  canvas { max-width: 34dvh }
}
