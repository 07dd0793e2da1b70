@import "stet/look";

@palette { color: #d9a441; gray: warm }

:root {
  --font-heading: "Iowan Old Style", "Palatino Linotype", Palatino, Georgia, "Liberation Serif", serif;
  --radius: 8px;
  --gilt: #e6bd6b;
  --gutter: 1.25rem;
}

.page {
  display: grid;
  grid-template-rows: auto 1fr;
  gap: 0.9rem;
  max-width: 112rem;
  min-height: 100dvh;
  margin-inline: auto;
  padding: 0.9rem var(--gutter) var(--gutter);
}

.page > header {
  display: flex;
  flex-wrap: wrap;
  align-items: center;
  justify-content: space-between;
  gap: 0.6rem 1.5rem;
}

h1 {
  color: var(--gilt);
  font-size: 1.7rem;
  font-weight: 500;
  letter-spacing: 0.01em;
}

main {
  display: grid;
  grid-template-columns: minmax(0, 1fr) 25rem;
  grid-template-rows: 1fr auto;
  gap: 0.9rem var(--gutter);
}

main > .panel { grid-area: 1 / 2 / 3 }

@media (width < 60rem) {
  :root { --gutter: 0.75rem }

  main {
    display: flex;
    flex-direction: column;
    min-width: 0;
  }
}
