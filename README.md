# Who Needs the Loaner

A repair desk for a cargo bike workshop. Customers ask for a repair and say what they carry, and the smallest free loaner that fits is held for them. Mechanics see which repair to finish first: the one that puts the most people back on the road per hour, counting its owner and whoever gets their loaner next. NOTES.md has the rules.

    ADMIN_EMAIL=you@example.com ADMIN_PASSWORD=… stet run --watch

Open http://127.0.0.1:8081 and sign in as that admin. Add your spare bikes under Loaners, and invite the mechanics under People. Customers join by themselves, with a mailed code, and `stet run` prints the mail. Any admin can demote or disable another. Running and testing need Node 22.15 or later.

    stet prove --thorough
    stet test --thorough --scripts

## What's proved

For every change that the server can make, assuming that Stet's store works as it says:

- A loaner is never held for or lent to someone whose seats or load it can't carry, and no job is closed while its loaner is out.
- A loaner that's out is never lent to someone else, or removed, before it has been taken back.
- A customer can only change their own job, and can't estimate or finish it. They can set off offers, but can't add, edit, lend or take back a loaner.

For the functions that decide, whatever they're given:

- Each customer in turn gets the smallest bike that's left and fits, if there is one, and no bike goes to two of them (src/matching.stet).
- Every repair is ranked once, and none would put more people on the road per hour than one above it, in that one's place. A waiting customer is counted against at most one loaner, which fits them, and a loaner always counts if someone who's left could use it (src/ranking.stet).
- A job can be read by its own customer and by mechanics, and by nobody else (src/access.stet). The compiler checks that no query or mutation opens a job in another way.

## What's only tested

- Gathering the line, the free bikes and the repairs for those functions, how ties are broken, and turning their answers into offers and the desk.
- That nobody waits while a fitting loaner is free, has two loaners, or has two open repairs. These are also checked on every change.
- That customers are refused the mechanics' queries, and learn nothing of what's in another's request.
- The mail, the accounts, and everything on the page.

## Finding your way

- src/state.stet has the tables and names the rules, which src/rules.stet spells out. src/offers.stet and src/news.stet run at the end of every change.
- src/requests, repairs, lending, loaners, desk and history are what the page calls. Each has its scenes in a .tests file.
- site/src/ has the screens, starting from app.stet.

The page uses Stet's look, data table, dialogs, toasts, avatars, icons and relative times. The ranking is a plain list and not a data table, since its one order is the point, and sorting it would hide that. The people's buttons aren't in a menu, since there's room for them.

## Putting it online
Stet's pages are experimental, and `stet doc KNOWN.pages` lists their known bugs.

For a hosting service, run `stet release --verify --target x86_64-linux-gnu` and then `stet deploy docker`, which adds a Dockerfile and out/backup. Ship everything in out/, and give it these settings. `stet doc DEPLOY BACKUPS` has the rest.
- HOST=0.0.0.0 serves other machines, and PORT is 8080 by default. HOSTS lists the names that people call it by, separated by commas, such as notes.example.com or a router's nas.lan or nas.fritz.box. The server refuses any other, apart from an address or a local name such as localhost.
- STET_BEHIND_PROXY=https says that a proxy in front of it handles TLS. With no proxy, as on a local network, set it to `none`. Passwords and cookies then travel unencrypted.
- DATA is the folder that it saves in, which has to be on a disk that lasts. After the first start, set DATA_THERE=1, so that it won't start empty if that disk is missing. Back it up with `out/backup --from FOLDER --to NEW_FOLDER`, and never with cp.
- ADMIN_EMAIL and ADMIN_PASSWORD add an admin. Use an address that's yours, since its mail can reset the password. If no admin can sign in, a new address adds another.
- SMTP is the mail relay's HOST:PORT, and SMTP_LOGIN is user:password@HOST if it needs a login. MAIL_FROM is the sender's address, and SITE_URL is where a mail's links lead.
