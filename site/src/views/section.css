figure { margin: 0.4rem 0 0 }

svg {
  display: block;
  width: 100%;
  max-width: 30rem;
  border-radius: 6px;
  background: var(--background);
}

.lost { fill: #e0584a }
.left { fill: #b9a57c }

figcaption {
  margin-top: 0.35rem;
  color: var(--muted-foreground);
  font-size: 0.8rem;
}
