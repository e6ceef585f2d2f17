/* A phone has no room for a name beside a badge and a button. */
@media (max-width: 40rem) {
  #unranked li { flex-wrap: wrap }
  #unranked li > div { flex-basis: 100% }
}
