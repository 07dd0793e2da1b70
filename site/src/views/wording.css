.wording :global(input) { letter-spacing: 0.03em }

/* This brings the note level with the ornaments. */
.wording :global(p) { padding-top: 0.25rem }
