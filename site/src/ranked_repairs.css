.card.first { gap: 1.25rem; padding: 1.5rem; border: 2px solid var(--primary) }
.top { display: flex; justify-content: space-between; gap: 1rem }
.first h2 { margin-block: 0.25rem; font-size: 1.5rem; line-height: 1.2 }
.eyebrow { color: var(--primary-text); font-weight: 600 }
.problem { display: -webkit-box; overflow: hidden; -webkit-box-orient: vertical; -webkit-line-clamp: 3 }
.score { display: grid; flex: none; align-content: start; text-align: end }
.score strong { color: var(--primary-text); font-size: 2.5rem; line-height: 1 }
.score small, .rider small { color: var(--muted-foreground) }

.riders { display: flex; align-items: center; gap: 1rem; padding: 1rem; border-radius: var(--radius); background: var(--muted) }
.rider { display: flex; align-items: center; gap: 0.625rem }
.rider p { display: grid }
.road { --picture-height: 4rem; display: grid; flex: 1 0 auto; justify-items: center; border-bottom: 3px dashed var(--input) }

.later { margin-top: 0.75rem }
.later > li { display: grid; grid-template-columns: 1.25rem minmax(0, 1fr) 7rem auto; gap: 0.5rem 1rem }
.rank { color: var(--muted-foreground); font-weight: 600; text-align: center }
.gauge { display: flex; align-items: center; gap: 0.5rem }
.rate { font-weight: 600; font-variant-numeric: tabular-nums }
.track { flex: 1; border-radius: 1rem; background: var(--muted) }
.bar { display: block; height: 0.5rem; border-radius: 1rem; background: var(--primary) }

@media (max-width: 40rem) {
  .card.first { padding: 1rem }
  .riders { flex-direction: column; align-items: stretch }
  .later > li { grid-template-columns: 1.25rem minmax(0, 1fr) auto }
  .about { grid-column: span 2 }
  .gauge { grid-column: 2 }
}
