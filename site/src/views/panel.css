.panel {
  padding: 0.35rem 1rem 1rem;
  border: 1px solid var(--border);
  border-radius: var(--radius);
  background: var(--card);
}

.panel :global([role=tab]) {
  flex: 1;
  justify-content: center;
}

.choices {
  display: grid;
  gap: 0.8rem;
  padding-top: 0.9rem;
}

/* Here the stage sticks to the top of the window (stage.css), so the focus has to stay below it. */
@media (width < 60rem) {
  .panel :global(:is(input, button)) { scroll-margin-top: calc(34dvh + 6.5rem) }
}
