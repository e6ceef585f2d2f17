@import "stet/look";

/* This is the blue of Copenhagen's cycle crossings. */
@palette { color: #0b6bb3; gray: warm }

:root { --radius: 0.625rem; --font-size: 0.9375rem }

/* A name may be 100 letters with no space. The look would keep these others to one line. */
main, h1, h2 { overflow-wrap: anywhere }
.list small, .others .badge, .status, .lend { max-width: 100%; height: auto; white-space: normal }

.card.stack { gap: 0.75rem }

.sign-in { width: 100%; max-width: 24rem; margin-inline: auto }
.signed-out { visibility: hidden }
.sign-in-again { width: 26rem; border: 0; background: none; box-shadow: none }
.sign-in-again[open] { display: grid; gap: 1rem }
.sign-in-again > .row { order: -1 }
.sign-in-again::backdrop { background: var(--background) }
fieldset[name=code] { display: contents }

.account-link { display: flex; align-items: center; gap: 0.5rem; color: inherit; text-decoration: none }
.account-link .wide-only { max-width: 12rem; overflow: hidden; text-overflow: ellipsis; white-space: nowrap }
.short-form { max-width: 36rem }
.pair { display: grid; grid-template-columns: 1fr 1fr; gap: 1rem }
.pair input { width: 100% }
.load-fields { --picture-height: 4.25rem; display: flex; flex-wrap: wrap; justify-content: center; gap: 1rem }
.load-fields > div { flex: 1 1 6.5rem }
.load-fields input { width: 100% }
.load-fields svg { width: 9.5rem }
.written { white-space: pre-line }
.facts { display: flex; flex-wrap: wrap; gap: 0.75rem 2.5rem }
.facts dt { color: var(--muted-foreground); font-size: 0.875em; font-weight: normal }
.facts dd { margin: 0; font-weight: 500 }
.repair-link { color: inherit; font-weight: 600; text-decoration: none }
.repair-link:hover { text-decoration: underline }
.outlook.success { color: var(--success) }
.outlook.primary { color: var(--primary-text) }
.outlook.warning { color: var(--warning); font-weight: 600 }
