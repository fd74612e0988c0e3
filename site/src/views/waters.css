h2 { outline: none }

.waters { display: grid; gap: 8px; margin: 12px 0 }
.waters button {
  display: grid;
  grid-template-columns: 1fr auto;
  gap: 2px 12px;
  align-items: baseline;
  padding: 12px 14px 12px 22px;
  border: 2px solid transparent;
  border-radius: 10px;
  background: var(--stripe) left / 8px 100% no-repeat, var(--night);
  text-align: left;
}
.waters button:hover { border-color: var(--ink) }
.waters b { font-size: 1.1rem }
.waters small { grid-column: 1 / -1; color: var(--faint); font-size: 0.95rem }
.best { color: var(--gold) }

.open_sea { --stripe: linear-gradient(#2483b0 0 0) }
.glacier { --stripe: linear-gradient(var(--ink) 0 0) }
.reef { --stripe: linear-gradient(var(--risk) 0 0) }
.crossing { --stripe: repeating-linear-gradient(var(--ink) 0 25%, var(--risk) 0 50%) }
