.with-bike {
  --gap: 1rem;
  border-color: color-mix(in oklab, var(--primary) 35%, var(--card));
  background: color-mix(in oklab, var(--primary) 7%, var(--card));
}
.with-bike > .stack { flex: 1 1 16rem }
