.my-repair { --gap: 1.5rem; width: 100%; max-width: 42rem; margin-inline: auto }

.steps { display: grid; grid-auto-columns: 1fr; grid-auto-flow: column; gap: 0.375rem; padding: 0; list-style: none }
.steps li { padding-top: 0.5rem; border-top: 0.375rem solid var(--border); color: var(--muted-foreground) }
.steps .reached { border-color: var(--primary); color: var(--foreground); font-weight: 500 }
