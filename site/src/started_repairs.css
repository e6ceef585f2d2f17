.started .work-time { white-space: nowrap }

/* A phone has no room for a name beside the buttons. */
@media (max-width: 40rem) {
  .started li { flex-wrap: wrap }
  .started .about { flex-basis: 100% }
}
