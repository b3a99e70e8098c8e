h2 { outline: none; }
p, li { font-size: 14px; }
ul { padding-left: 1.2em; }
.slips { color: var(--surge); }
.crates { color: var(--crate); }
.debts { color: var(--famine); }
.wires { color: var(--signal); }
.habits { color: var(--habit); }
