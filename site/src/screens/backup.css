.example {
  margin-bottom: 1.5rem;
  padding: 0.5rem 0.9rem;
  border-radius: var(--radius);
  background: var(--muted);
  color: var(--muted-foreground);
}
