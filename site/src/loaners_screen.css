.fleet {
  display: grid;
  grid-template-columns: repeat(auto-fill, minmax(min(19rem, 100%), 1fr));
  gap: 1rem;
  padding: 0;
  list-style: none;
}

.picture { display: grid; place-items: center; padding: 1rem; border-radius: var(--radius); background: var(--muted) }
.parked .picture { filter: grayscale(1); opacity: 0.6 }
.buttons { margin-top: auto }
