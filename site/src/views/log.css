ol { margin: 0; padding: 0; list-style: none; }
li { display: flex; flex-wrap: wrap; gap: 0 1rem; margin: 0 0 2px; padding: 0.4rem 0.9rem; border-inline-start: 4px solid var(--studio, var(--border)); }
time { width: 8.5rem; color: var(--muted-foreground); }
li div { flex: 1 1 16rem; overflow-wrap: anywhere; }
li p { white-space: pre-line; }
