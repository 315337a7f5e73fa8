.plan { display: grid; grid-template-columns: repeat(auto-fit, minmax(min(26rem, 100%), 1fr)); align-items: start; gap: 0.9rem; }
.half { display: grid; grid-template-columns: minmax(0, 1fr); gap: 0.9rem; }

header { display: flex; flex-wrap: wrap; align-items: start; gap: 0.5rem 1rem; }
header div { flex: 1 1 14rem; }

ul { margin: 0; padding: 0; outline: none; list-style: none; }
li { margin: 0; border-top: 1px solid var(--border); }
.nothing { padding-top: 0.75rem; color: var(--muted-foreground); }

.entry { display: flex; align-items: center; gap: 1rem; width: 100%; padding: 0.5rem 0; text-align: start; white-space: normal; }
.entry:hover { color: var(--primary-text); }
.entry span { display: grid; flex: 1; overflow-wrap: anywhere; }
.entry small { color: var(--muted-foreground); }
