.chips.gallery {
  display: grid;
  grid-template-columns: repeat(auto-fill, minmax(5.2rem, 1fr));
}

canvas {
  display: block;
  width: min(100%, 4.5rem);
  margin: 0.1rem auto 0.25rem;
  border-radius: 50%;
  background: #5b4418;
}
