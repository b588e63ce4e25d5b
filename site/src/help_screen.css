.rules {
  display: grid;
  grid-template-columns: repeat(auto-fit, minmax(14rem, 1fr));
  gap: 1.5rem;
  margin: 1rem 0 0;
  padding: 0;
  list-style: none;
  color: var(--muted-foreground);
}

.rules li { margin: 0; padding-top: 0.75rem; border-top: 3px solid var(--oily) }
.rules h2 { margin-bottom: 0.25rem; color: var(--foreground) }

.tips { margin: 0; color: var(--muted-foreground) }
.tips strong { color: var(--foreground) }
