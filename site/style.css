@import "stet/look";

@palette { color: #d9a441; gray: warm }

:root {
  --font-heading: "Iowan Old Style", "Palatino Linotype", Palatino, Georgia, "Liberation Serif", serif;
  --radius: 8px;
  --gilt: #e6bd6b;
  --gutter: 1.25rem;
}

.page {
  display: grid;
  grid-template-rows: auto 1fr;
  gap: 0.9rem;
  max-width: 112rem;
  min-height: 100dvh;
  margin-inline: auto;
  padding: 0.9rem var(--gutter) var(--gutter);
}

.page > header {
  display: flex;
  flex-wrap: wrap;
  align-items: center;
  justify-content: space-between;
  gap: 0.6rem 1.5rem;
}

h1 {
  color: var(--gilt);
  font-size: 1.7rem;
  font-weight: 500;
  letter-spacing: 0.01em;
}

main {
  display: grid;
  grid-template-columns: minmax(0, 1fr) 25rem;
  grid-template-rows: auto 1fr auto;
  gap: 0.9rem var(--gutter);
}

main > .panel { grid-area: 1 / 2 / 4 }

[role=menuitem] {
  white-space: normal;
  overflow-wrap: anywhere;
}

/* A choice is a row of radio buttons, drawn as chips. */
.choice {
  display: block;
  margin: 0;
  padding: 0;
  border: 0;
}

.choice legend {
  margin-bottom: 0.3rem;
  padding: 0;
  color: var(--muted-foreground);
  font-size: 0.8rem;
  font-weight: 500;
}

.chips {
  display: flex;
  flex-wrap: wrap;
  gap: 0.25rem;
}

.chips label {
  position: relative;
  display: block;
  flex: auto;
  padding: 0.35rem 0.2rem;
  border: 1px solid var(--border);
  border-radius: 6px;
  font-size: 0.82rem;
  font-weight: 400;
  text-align: center;
  cursor: pointer;
}

/* The radio button covers its chip unseen, so it still takes the clicks and the keys. */
.chips input {
  position: absolute;
  inset: 0;
  width: 100%;
  height: 100%;
  margin: 0;
  opacity: 0;
  cursor: inherit;
}

.chips label:hover { background: var(--muted) }

.chips label:has(:checked) {
  border-color: var(--gilt);
  background: color-mix(in srgb, var(--gilt) 16%, transparent);
  color: var(--gilt);
}

.chips label:has(:focus-visible) {
  outline: 2px solid var(--ring);
  outline-offset: 1px;
}

/* Forced colors take the gilt away, so there a bar marks what's chosen. A ring is the focus. */
@media (forced-colors: active) {
  .chips label:has(:checked)::after {
    content: "";
    position: absolute;
    inset: auto 0 0;
    border-bottom: 4px solid Highlight;
    border-radius: 0 0 5px 5px;
    pointer-events: none;
  }
}

/* A tall window has room for the catalog entry under the choices. */
@media (width >= 60rem) and (height >= 67.5rem) {
  main > .stage { grid-area: 2 / 1 / 4 }
  main > .panel { grid-area: 1 / 2 / 3 }
}

@media (width < 60rem) {
  :root { --gutter: 0.75rem }

  main {
    display: flex;
    flex-direction: column;
    min-width: 0;
  }
}

@media (width < 30rem) {
  .page > header .row {
    --gap: 0.1rem;
    flex: 1;
    justify-content: space-between;
  }

  .page > header button { padding-inline: 0.45rem }
  .page > header .optional { display: none }
}
