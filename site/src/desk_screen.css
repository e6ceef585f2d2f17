.skeleton { height: 24rem }
.desk { display: grid; grid-template-columns: minmax(0, 1fr); gap: 2.5rem; align-items: start; margin-top: 1.75rem }
.desk > .stack { gap: 2rem }

@media (min-width: 60rem) {
  .desk { grid-template-columns: minmax(0, 5fr) minmax(0, 3fr) }
}

@media (max-width: 40rem) {
  .stats dd { font-size: 1.5rem }
}
