# Who Needs the Loaner

A repair desk for a cargo bike workshop. Customers ask for a repair and say what they carry, and the smallest free loaner that fits is held for them until 18:00, Copenhagen time, on the next weekday. Holidays aren't known, so a hold can run out on one. Mechanics see which repair to finish first: the one that puts the most people back on the road per hour, counting its owner and whoever gets their loaner next. NOTES.md has the rules.

    ADMIN_EMAIL=you@example.com ADMIN_PASSWORD=… stet run --watch

Open http://127.0.0.1:8081 and sign in as that admin. Add your spare bikes under Loaners, and invite the mechanics under People. Customers join by themselves, with a mailed code, and `stet run` prints the mail. Any admin can demote or disable another. Running and testing need Node 22.15 or later, and the tests need Chromium.

    stet prove --thorough
    stet test --thorough --scripts

## What's proved

The proofs take Stet's store at its word, and say nothing of a call that panics.

For every change that the server can make (src/state.stet):

- A loaner is never held for or lent to someone whose seats or load it can't carry, and no job is closed while its loaner is out.
- An offer only goes to someone who has no other loaner. No smaller bike that fits them is left free, or offered just then to someone who asked later, and nobody who asked earlier and fits that bike is left waiting. This is about each change's offers, before any hold moves. A mechanic may still lend a larger bike, or out of turn.
- Nobody is left waiting while a loaner that fits them is free, or is held for someone who fits a free one.
- A hold only moves to a free bike that carries its customer's load, and only so that someone who was waiting, and doesn't fit that one, gets the first (src/moves.stet). Nobody who asked earlier and fits it is left waiting. No smaller bike that fits either of them is left free, and no smaller hold that could have been released is left in place.
- A hold gets its deadline when it begins, and keeps it until there's a break. No change at or after that time leaves the hold standing, and a loan has no deadline. That it's the right day and hour, and that the server makes a change when it's due, are only tested.
- An offer stands until it runs out or moves, its holder's need or the bike's capacity changes, or a mechanic lends the bike, takes it out of service or lends its holder another. Nothing that one customer does leaves another without their loan, or without a hold that has time left.
- A loaner that's out stays with its rider until a mechanic takes it back, or hands them their own bike from a screen that shows the loan. Nothing else can free it, hold it, lend it or remove it.
- A job keeps its owner, and the time that it was really asked for. It's never deleted, and a canceled or collected one stays so.
- No account asks for more than ten repairs in a day. Counting them is only tested.
- A customer can only change their own job, and can't estimate or finish it. They can set off offers and moves, and end a hold that's overdue, but can't add, edit, lend or take back a loaner.

For these calls, whatever rows are saved:

- **The desk** (src/true_desk.stet). Every open repair is on it, and each that's finished or can be worked on has one place. None would put more people on the road per hour than one above it, in that one's place, and a tie goes to the older request. Each loaner is counted for the first in line who fits it and isn't already on the road by then, if there's anyone. Nobody is counted against two loaners, or as the second person of their own repair. The stranded are just those who are waiting or have a bike held, their deadlines are the saved ones, and their ranks and prospects agree with the ranking.
- **Lending** (src/lending.stet). It succeeds just when the bike is in, isn't held for someone whom the mechanic didn't name, and fits a customer who needs one, isn't riding another and isn't past their deadline. So the second mechanic to lend a bike is refused.
- **Disabling** (src/people.stet) leaves the account with no need for a loaner.
- **A customer's own page** (src/requests.stet). Each repair that it's sent is their own, and shows nothing but that job, its loaner and its deadline. If they have an open repair, it's there. A job can be read by its own customer and by mechanics, and by nobody else (src/access.stet). The compiler checks that no query or mutation opens a job in another way.

## What's checked on every change, and not proved

- Nobody has two loaners, and no account has two open repairs.
- Only a mechanic can set someone else's name.

## What's only tested

- Which comes first of two requests that were made in the same instant, or of two bikes of one size.
- Who has which loaner and until when, against a plain model, as needs, bikes and accounts change, time passes and the server stops (src/workshop.tests).
- The upgrade from before there were deadlines, on data that the old release wrote (test/upgrade.sh). It may change anyone's job, once.
- That the first loaner on the desk goes to the customer whom the desk named, if it's the next to come back. One that's back sooner than the desk expects may go to someone who asked earlier, and that includes the top repair's while a finished bike hasn't been collected.
- The desk's counts of loaners, the order of its stranded and unranked lists, which status a repair is shown with, and that its buttons act on the repair that they're beside.
- The other queries, and that the other mutations accept a valid request and save what it asked for.
- That customers are refused the mechanics' queries. No reply or refusal tells one what's in another's request, their estimate or the mechanic's note, who else is waiting, or who has a loaner (src/access.tests). Those tests don't compare mail or timing.
- The mail. Once it's through, a customer knows whether their bike or a loaner is waiting, and until when, even after the relay has been down. A mail is given up after three days.
- The accounts, and everything on the page. The desk, the loaners and both views of a repair fit 390 and 1280 px with every text at its longest.

## Finding your way

- src/state.stet has the tables and names the rules, which src/rules.stet spells out. src/holds.stet, src/offers.stet, src/moves.stet and src/news.stet run at the end of every change, and src/startup.stet makes one at each start.
- src/terms.stet has the words that the claims use, and src/fairness.stet says what a fair offer is. The longer proofs are in src/proofs/.
- src/requests, repairs, lending, loaners, desk and history are what the page calls. Each has its scenes in a .tests file.
- site/src/ has the screens, starting from app.stet.

The page uses Stet's look, data table, dialogs, toasts, avatars, icons and relative times. The ranking is a plain list and not a data table, since its one order is the point, and sorting it would hide that. The people's buttons aren't in a menu, since there's room for them.

## Putting it online
Stet's pages are experimental, and `stet doc KNOWN.pages` lists their known bugs.

For a hosting service, run `stet release --verify --target x86_64-linux-gnu` and then `stet deploy docker`, which adds a Dockerfile and out/backup. Ship everything in out/, and give it these settings. `stet doc DEPLOY BACKUPS` has the rest.
- HOST=0.0.0.0 serves other machines, and PORT is 8080 by default. HOSTS lists the names that people call it by, separated by commas, such as notes.example.com or a router's nas.lan or nas.fritz.box. The server refuses any other, apart from an address or a local name such as localhost.
- STET_BEHIND_PROXY=https says that a proxy in front of it handles TLS. With no proxy, as on a local network, set it to `none`. Passwords and cookies then travel unencrypted.
- DATA is the folder that it saves in, which has to be on a disk that lasts. After the first start, set DATA_THERE=1, so that it won't start empty if that disk is missing. Back it up with `out/backup --from FOLDER --to NEW_FOLDER`, and never with cp.
- A release from before holds had deadlines won't start on data that a later one has opened, so back it up before that upgrade.
- ADMIN_EMAIL and ADMIN_PASSWORD add an admin. Use an address that's yours, since its mail can reset the password. If no admin can sign in, a new address adds another.
- SMTP is the mail relay's HOST:PORT, and SMTP_LOGIN is user:password@HOST if it needs a login. MAIL_FROM is the sender's address, and SITE_URL is where a mail's links lead.
