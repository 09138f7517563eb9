.outcomes { padding: 0; border: 0 }

.choice { padding: 0.75rem; border: 1px solid var(--border); border-radius: var(--radius); cursor: pointer }
.choice:has(:checked) { border-color: var(--ring); background: var(--selected) }
