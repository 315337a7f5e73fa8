.step { font-weight: 600; text-align: start; white-space: normal; }
.step:hover { text-decoration: underline; }
.step.finished { color: var(--muted-foreground); font-weight: 400; text-decoration: line-through; }
