.meters { display: grid; gap: 0.75rem; grid-template-columns: repeat(auto-fit, minmax(8.5rem, 1fr)) }
.meter {
  display: grid;
  gap: 0.25rem;
  align-content: start;
  padding: 0.875rem 1rem;
  border: 1px solid var(--border);
  border-radius: var(--radius);
  color: inherit;
  text-decoration: none;
}
.meter:hover { border-color: var(--primary) }
.meter span { color: var(--muted-foreground); font-size: 0.9rem }
.meter strong { font-size: 1.75rem; line-height: 1.2 }
.meter progress { width: 100%; margin-top: 0.25rem }
