hgroup { outline: none; }
h3 { margin: 0; font-size: 0.85rem; }
.unchanged, .waiting { font-weight: 600; }

.real, .rehearsed { display: grid; gap: 0.4rem; padding: 0.8rem 1rem; border-radius: var(--radius); background: var(--muted); }
.real:empty, .rehearsed:empty { display: none; }
.rehearsed { border: 1px dashed var(--border); background: none; }
ul { margin: 0; }
.caution, .ends-rehearsal { color: var(--caution); font-weight: 600; }

.differences { display: grid; gap: 0.75rem; }
.differences header { display: flex; flex-wrap: wrap; align-items: center; gap: 0.5rem; }
.differences h3 { flex: 1 1 12rem; }
fieldset { display: grid; grid-template-columns: repeat(auto-fit, minmax(13rem, 1fr)); gap: 0.5rem; }
.version { align-items: start; padding: 0.5rem 0.7rem; border: 1px solid var(--border); border-radius: var(--radius); }
.version:has(:checked) { border-color: var(--primary); }
.version span { display: grid; }
.version small { color: var(--muted-foreground); }

.replace { margin-inline-end: auto; }
