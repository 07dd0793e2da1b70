.panel {
  padding: 0.35rem 1rem 1rem;
  border: 1px solid var(--border);
  border-radius: var(--radius);
  background: var(--card);
}

.panel :global([role=tablist]) { gap: 0 }

.panel :global([role=tab]) {
  flex: auto;
  justify-content: center;
  padding-inline: 0;
}

.choices {
  display: grid;
  gap: 0.8rem;
  padding-top: 0.9rem;
}

/* Here the stage sticks to the top of the window (stage.css), so the focus has to stay below it. */
@media (width < 60rem) {
  .panel :global(:is(input, button)) { scroll-margin-top: calc(34dvh + 6.5rem) }
}
