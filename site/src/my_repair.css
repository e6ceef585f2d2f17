.my-repair { --gap: 1.5rem; width: 100%; max-width: 42rem; margin-inline: auto }
