# Who Needs the Loaner

A repair desk for a cargo bike workshop. Customers ask for a repair and say what they carry, and the smallest free loaner that fits is held for them until 18:00, Copenhagen time, on the next weekday. Holidays aren't known. Mechanics start a repair on their stand, can promise the day when it will be ready, and can move a whole day's promises at once. The desk says which to start next: one that's due, or else the one that puts the most people back on the road per hour, counting its owner and whoever gets their loaner next. NOTES.md has the rules.

    ADMIN_EMAIL=you@example.com ADMIN_PASSWORD=… stet run --watch

Open http://127.0.0.1:8081 and sign in as that admin. Add your spare bikes under Loaners, and invite the mechanics under People. Customers join by themselves, with a mailed code, and `stet run` prints the mail. Any admin can demote or disable another, which ends every unused invitation to be a mechanic or an admin. Running and testing need Node 22.15 or later, and the tests need Chromium.

    stet prove --thorough
    stet test --thorough --scripts

## Limits

The owner has settled that these stay as they are:

- A mail that's given up isn't shown on the desk.
- A hold can run out on a day when the workshop is closed.
- The desk's forecast of who gets a returning loaner can name the wrong person.
- A late mail about canceling doesn't say which repair.
- Nobody is prompted to call a walk-in whose hold ends.
- "They don't need one" asks nothing, and doesn't mail someone who was waiting.
- A repair that was just started can be canceled without a warning.

## What's proved

A loaner is *held* for the customer whom it's offered to, until it's *lent*. A repair *can be worked on* if it's unfinished, has an estimate and isn't waiting for parts.

These limits apply throughout:

- The proofs are about the server. They take Stet's store at its word, and say nothing of a call that panics. What the page shows and what the mail says are only tested.
- Where a rule says what a mechanic's screen showed, that's what the page sent with the call. That it sends what was on the screen is only tested.
- Which day it is in Copenhagen is only tested.

For every change that the server can make (src/state.stet):

- A loaner is never held for or lent to someone whose seats or load it can't carry, and no job is closed while its loaner is out.
- An offer only goes to someone who has no other loaner. No smaller bike that fits them is left free, or offered just then to someone who asked later. Nobody who asked earlier and fits that bike is left waiting. The hold may then move to another bike, as below, and a mechanic may lend a larger bike, or out of turn.
- Nobody is left waiting while a loaner that fits them is free, or is held for someone who fits a free one.
- A hold only moves to a free bike that carries its customer's load (src/moves.stet). It only does so to release the first bike to someone who was waiting, and whom the free one doesn't fit. Nobody who asked earlier and fits the released bike is left waiting. No smaller bike that fits either customer is left free, and no smaller one could have been released instead.
- A hold gets its deadline when it begins, and keeps it for as long as any bike is held for that customer. No change at or after that time leaves the hold standing, and a loan has no deadline. That it's the right day and hour, and that the server makes a change when it's due, are only tested.
- A hold only ends if it runs out, its customer no longer needs a loaner, their load or the bike's capacity changes, or a mechanic lends the bike, takes it out of service or lends them another. Nothing that one customer does leaves another without their loan, or without a hold that has time left.
- A loaner that's out stays with its rider until a mechanic takes it back, or hands them their own bike from a screen that shows the loan. Nothing else can free it, hold it, lend it or remove it.
- A job keeps its owner, and the time that it was really asked for. It's never deleted, and a canceled or collected one stays so.
- No account asks for more than its daily limit of repairs. That the limit is ten, and counting them, are only tested.
- Only a repair that can be worked on is on a stand, and only an active mechanic's. Only that mechanic can put it there, and the time when they did is the true one. A repair is never on two stands, and never passes straight from one to another.
- Only a mechanic can give, change or withdraw a promised day, and only for an unfinished repair that has an estimate. The day that they give is a weekday from today to 90 days on.
- A customer can only change their own job, and can't estimate, start, put down or finish it. They can't add, edit, lend or take back a loaner. Their change may still lead to an offer, move a hold to another bike, or end one that's overdue.

For these calls, whatever rows are saved. Each rule is about what the call itself does, and an overdue hold may run out in the same change.

- **The desk** (src/true_desk.stet)
  - Every open repair is on it, with its saved stand and day. Each that's finished or can be worked on has one place in the order.
  - That order is the finished, then the started (first started first), then the due by their promised day, and then the rest. Within one day, and among the rest, each repair puts at least as many people on the road per hour as any below it would in its place. A tie goes to the older request.
  - A repair is late just when it's unfinished after its day. It's due from the day before at the latest, and never over three weeks ahead. The exact weekday is only tested.
  - The loaner of each repair in that order is counted for the first waiting customer whom it fits, and who isn't on the road by then. A loaner is counted for nobody while its rider's repair needs an estimate or parts. Nobody is counted against two loaners, or against their own. This is a forecast, and who really gets the bike is only tested.
  - The stranded are just those who are waiting or have a bike held. Their deadlines are the saved ones, and what they're said to be waiting for agrees with the order.
- **Lending** (src/lending.stet) succeeds just when the bike is free or held, and fits a customer who needs one, isn't riding another and isn't past their deadline. If it's held for someone else, the mechanic's screen has to have shown for whom. So the second mechanic to lend a bike is refused.
- **Taking a loaner back** (src/lending.stet). If it wasn't needed, its rider leaves the line. If it's broken, they then need another for the same load just when their repair is unfinished, and either their need was still ticked, or they carry something and their account isn't disabled. That the dialog promises another just then is only tested.
- **Starting** (src/stands.stet) succeeds just when the repair can be worked on, nobody has it and the mechanic's stand is empty. So the second mechanic to start one is refused. It's counted after those that are already started.
- **Putting down** only succeeds if the mechanic's screen showed the right stand. It empties that one and no other, and the minutes left become the estimate.
- **Promising** (src/promises.stet) only succeeds if the mechanic's screen showed the saved day. It saves the day that they chose, and changes no other promise.
- **Moving a day** (src/rescheduling.stet)
  - Every unfinished repair that's promised for the old day gets the new one, and no other repair does. If the move is refused, none moves. It edits no estimate or stand.
  - It only succeeds if the new day is a different one that could be promised, and the mechanic's screen showed just those repairs. That a valid move is accepted is only tested.
  - Each walk-in among them is saved on that mechanic's list to call, in the same change. No list changes in any other way, so a refused move adds nobody.
  - The list that the old day is chosen from has just the unfinished repairs that are promised, with their saved customers, estimates and days.
- **The list to call** (src/call_list.stet) has just the open repairs that are saved on the reader's own list, with their saved numbers and days. Closing it removes just those that their screen showed, if they're still listed for the same move, and changes no other mechanic's list. The compiler checks that nothing else can use the function that removes one. That moving someone again counts as another move is only tested.
- **Starting, putting down, promising and moving a day** edit nobody's need, place in line, hold or loan. The compiler checks that only the last two can use the one function that edits a promise.
- **Disabling** (src/people.stet) leaves the account with no need for a loaner.
- **Mail about a repair** (src/news.stet) is only handed to the relay if its account has just been looked up, and wasn't disabled. One that's already on its way isn't stopped.
- **A customer's own page** (src/requests.stet) is sent only their own repairs, including their open one if they have one. Each has nothing but that job, its loaner, its deadline, its promised day, and whether it's started or late.
- **Reading a job** (src/access.stet). Only its own customer and the mechanics can read a job's request and estimate, and the compiler checks that no query or mutation opens a job in another way. Its promised day, stand, loaner and deadline are saved apart from it. That no other call shows those to another customer is only tested.

## What's checked on every change, and not proved

- Nobody has two loaners, no account has two open repairs, and no mechanic has two on their stand.
- Only a mechanic can set someone else's name.

## What's only tested

- Which comes first of two requests that were made in the same instant, or of two bikes of one size.
- Who has which loaner and until when, the stands, the promises, what's due and the desk's order, against a plain model, as needs, bikes, estimates and accounts change, time passes and the server stops (src/workshop.tests).
- The upgrade from before there were deadlines, on data that the old release wrote (test/upgrade.sh). It may change anyone's job, once.
- That the first loaner on the desk goes to the customer whom the desk named, if it's the next to come back. One that's back sooner than the desk expects may go to someone who asked earlier, and that includes the top repair's while a finished bike hasn't been collected.
- The desk's counts of loaners and of late repairs, the work that's promised by a day, the mechanics' names, that the reader's own stand is first, the order of its stranded and unranked lists, which status a repair is shown with, and that its buttons act on the repair that they're beside.
- The order of the days to move, the two sums that are shown while choosing, the order of the walk-ins to call, and that the desk shows them on each device, whatever replies are lost. That a crash or a bad disk leaves a day either moved and mailed, or as it was.
- The other queries, and that the other mutations accept a valid request and save what it asked for.
- That customers are refused the mechanics' queries. No reply or refusal tells one what's in another's request, their estimate, their promised day or the mechanic's note, who else is waiting, who has a loaner, or which mechanic has a bike (src/access.tests). Those tests don't compare mail or timing.
- The mail. Once it's through, a customer knows whether their bike or a loaner is waiting, until when, and what day they're promised, even after the relay has been down or they've been disabled. A mail is given up after failing for three days, or at once if the relay refuses the address, as it may for a full mailbox. Only the server's log says so.
- That disabling or demoting an admin ends the unused invitations to be a mechanic or an admin, and no others, against a plain model (src/people.tests). The compiler checks that only src/people.stet can disable someone or change a role.
- The rest of the accounts, and everything on the page, including that one that's left open shows a repair as due or late. For that, the server runs an open desk's or repair's query again every two seconds. The desk, with a day being moved and its walk-ins, the loaners and both views of a repair fit 390 and 1280 px with every text at its longest.

## Finding your way

- src/state.stet has the tables and names the rules, which src/rules.stet spells out. src/holds.stet, src/offers.stet, src/moves.stet, src/news.stet and the clearing of the stands run at the end of every change, and src/startup.stet makes one at each start.
- src/terms.stet has the words that the claims use, and src/fairness.stet says what a fair offer is. The longer proofs are in src/proofs/.
- src/promised_day.stet says when a repair is due or late.
- src/requests, repairs, stands, promises, rescheduling, call_list, lending, loaners, desk and history are what the page calls. Each has its scenes in a .tests file, and call_list's are in rescheduling.tests.
- site/src/ has the screens, starting from app.stet.

The page uses Stet's look, data table, dialogs, toasts, avatars, icons and relative times. The ranking is a plain list and not a data table, since its one order is the point, and sorting it would hide that. The repairs of a day that's being moved and the walk-ins to call are plain lists too, since they're short and all of each is acted on, so there's nothing to sort or select. The people's buttons aren't in a menu, since there's room for them.

## Putting it online
Stet's pages are experimental, and `stet doc KNOWN.pages` lists their known bugs.

For a hosting service, run `stet release --verify --target x86_64-linux-gnu` and then `stet deploy docker`, which adds a Dockerfile and out/backup. Ship everything in out/, and give it these settings. `stet doc DEPLOY BACKUPS` has the rest.
- HOST=0.0.0.0 serves other machines, and PORT is 8080 by default. HOSTS lists the names that people call it by, separated by commas, such as notes.example.com or a router's nas.lan or nas.fritz.box. The server refuses any other, apart from an address or a local name such as localhost.
- STET_BEHIND_PROXY=https says that a proxy in front of it handles TLS. With no proxy, as on a local network, set it to `none`. Passwords and cookies then travel unencrypted.
- DATA is the folder that it saves in, which has to be on a disk that lasts. After the first start, set DATA_THERE=1, so that it won't start empty if that disk is missing. Back it up with `out/backup --from FOLDER --to NEW_FOLDER`, and never with cp.
- A release from before holds had deadlines, before there were stands and promises, or before the lists to call were saved, won't start on data that a later one has opened. So back it up before each of those upgrades.
- Holds that were saved before there were deadlines begin at the upgrade, and their customers are mailed the deadline. Accounts that were already disabled leave the line then.
- The last of those upgrades can't make up for what earlier releases didn't record. If an admin was disabled or demoted before it, delete the invited mechanics and admins under People. Mail that was dropped for a disabled customer isn't sent, and reopening doesn't repeat a withdrawal that was made before it.
- ADMIN_EMAIL and ADMIN_PASSWORD add an admin. Use an address that's yours, since its mail can reset the password. If no admin can sign in, a new address adds another.
- SMTP is the mail relay's HOST:PORT, and SMTP_LOGIN is user:password@HOST if it needs a login. MAIL_FROM is the sender's address, and SITE_URL is where a mail's links lead.
