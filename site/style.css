@import "stet/look";

@palette { color: #4b46c9 }

:root {
  --radius: 10px;
  --night: #12163a;
  --sun: #ffc658;
  --alarm: light-dark(#b3261e, #ff9c92);
  --caution: light-dark(#8a5300, #ffc658);
  --surface: light-dark(#fff, #1a1c2e);
}

html, body { background: light-dark(#f5f3ee, #0d0e1a); }
p { margin: 0; }
time { font-variant-numeric: tabular-nums; white-space: nowrap; }

/* Each studio keeps its color wherever it appears. */
.studio-0 { --studio: #ff9f7a; }
.studio-1 { --studio: #55d6c2; }
.studio-2 { --studio: #b9a2ff; }

fieldset .row { gap: 0.4rem 1rem; }
dialog { background: var(--surface); overflow-wrap: anywhere; }
dialog h2 { margin: 0; }
dialog.roomy { width: 38rem; }

.panel {
  display: grid;
  grid-template-columns: minmax(0, 1fr);
  align-content: start;
  gap: 0.75rem;
  padding: 1rem 1.25rem;
  border: 1px solid var(--border);
  border-radius: 16px;
  background: var(--surface);
}
.panel h2 { margin: 0; font-size: 1.1rem; }

/* A label above a field that can't sit inside it. */
.labeled { display: grid; gap: 0.375rem; }
