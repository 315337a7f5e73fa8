.clock-bar {
  position: sticky;
  top: 0.4rem;
  z-index: 5;
  display: flex;
  flex-wrap: wrap;
  align-items: center;
  gap: 0.4rem 0.75rem;
  padding: 0.4rem 0.6rem;
  border: 1px solid var(--border);
  border-radius: 14px;
  background: var(--surface);
  box-shadow: 0 2px 10px #12163a14;
}

.mode { padding: 0.15rem 0.65rem; border-radius: 1rem; background: var(--sun); color: var(--night); font-size: 0.8rem; font-weight: 700; }
.mode.real { background: #6fe3a1; }
time { font-size: 1.1rem; font-weight: 700; }
select { width: auto; max-width: 100%; }
.controls { display: flex; flex-wrap: wrap; gap: 0.3rem; margin-inline-start: auto; outline: none; }

@media (max-width: 48rem) {
  .clock-bar { position: static; }
  select { flex: 1 1 100%; }
  .controls { flex: 1 1 100%; margin: 0; }
  .controls button { flex: 1 1 28%; }
}
