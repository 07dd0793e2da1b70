.entry {
  min-height: 10.5rem;
  padding: 0.8rem 1.25rem;
  border-radius: var(--radius);
  background: #e9dfc8;
  color: #33281a;
  font-family: var(--font-heading);
}

header {
  display: flex;
  flex-wrap: wrap;
  align-items: baseline;
  justify-content: space-between;
  gap: 0 1.5rem;
  margin: 0 0 0.5rem;
  padding-bottom: 0.35rem;
  border-bottom: 1px solid #b9a981;
  overflow-wrap: anywhere;
}

.rate { font-style: italic }

h2 {
  margin: 0;
  font-size: 1.2rem;
  font-weight: 600;
  letter-spacing: 0;
}

h2 small {
  margin-left: 0.75rem;
  color: #66542f;
  font-size: 1rem;
  font-weight: 400;
}

dl {
  display: grid;
  grid-template-columns: repeat(auto-fit, minmax(13rem, 1fr));
  gap: 0.6rem 1.5rem;
  margin: 0;
}

dl > div { display: block }

dt {
  color: #66542f;
  font-size: 0.72rem;
  letter-spacing: 0.16em;
  text-transform: uppercase;
}

dd {
  margin: 0;
  font-size: 0.95rem;
  line-height: 1.3;
  overflow-wrap: anywhere;
}

.lead { font-weight: 600 }

p {
  margin: 0.3rem 0 0;
  color: #66542f;
  font-size: 0.8rem;
  font-style: italic;
}
