# Who Needs the Loaner

This is a web app for the repair desk of a cargo bike workshop in Copenhagen. The workshop has a few spare bikes, called *loaners*, for customers who can't do without theirs. There are seldom enough, so the app tells the mechanics which repair to start next to get the most people back on the road.

Customers ask for a repair and say what they carry, in child seats or kilos. The smallest free loaner that fits is *held* for them until a mechanic *lends* it, or the hold runs out. Mechanics estimate the work, start it on their stand, and can promise the day when it will be ready. They can also book a repair for a *walk-in*, who has no account.

The desk puts a repair first if its promised day is near. It ranks the rest by people per hour of work, counting the owner and whoever would get their loaner next. NOTES.md has the rules in full.

## Try it

You need Stet, and Node 22.15 or later. Start the server from this folder. It saves in data/, and prints its mail instead of sending it.

    ADMIN_EMAIL=you@example.com ADMIN_PASSWORD=try-the-loaner stet run

1. Open http://127.0.0.1:8080, and sign in with that address and password.
2. Under **Loaners**, press **Add a loaner**. Name it Trike, give it 2 child seats, and press **Add**.
3. Book these three repairs, in this order. For each, go to **Desk**, press **Book a repair**, fill in the form and press **Book it**. Then press **Estimate**, choose the time and press **Save**.

   | Customer's name | Bike | What's wrong? | What it carries | Estimate |
   |-|-|-|-|-|
   | Ann | Nihola | Brakes | 2 child seats | 1 h 30 min |
   | Bo | Christiania | Brakes | 2 child seats | 4 h |
   | Cy | Bullitt | Brakes | 60 kg of freight | 1 h |

4. Go to **Desk**. Trike is held for Ann, since she asked first. Press **Lend Trike**.

Under **Start this next**, the desk shows Ann's Nihola, though Cy's repair is quicker. Finishing hers gives her own bike back, and frees Trike for Bo. That's 2 people in 1 h 30 min, or 1.33 people per hour. Cy's comes second at 1.00, and Bo's last at 0.25.

In a real workshop, invite the mechanics under **People**. Customers join by themselves, with a code that's mailed to them. Any admin can demote or disable another.

## Limits

The owner has settled that these stay as they are:

- A mail that's given up isn't shown on the desk, and only the server's log says so. That happens after it has failed for three days, or at once if the relay refuses the address, as it may for a full mailbox.
- A hold can run out on a day when the workshop is closed.
- The desk's forecast of who gets a returning loaner can name the wrong person.
- A late mail about canceling doesn't say which repair.
- Nobody is prompted to call a walk-in whose hold ends.
- "They don't need one" asks nothing, and doesn't mail someone who was waiting.
- A repair that was just started can be canceled without a warning.

## What's proved, and what's only tested

These two commands check everything, and take about 25 minutes. The tests need Chromium and Python 3.

    stet prove --thorough
    stet test --thorough --scripts

### Proved

The proofs are about the server. They take Stet's store at its word, and say nothing of a call that panics.

- **Loaners fit.** A loaner is never held for or lent to someone whose seats or load it can't carry.
- **Offers are fair.** No offer leaves a smaller bike that fits free, or passes over someone who asked earlier and fits the bike, though a mechanic may lend out of turn. A hold may move to a free bike that fits, to release the first to someone who is waiting. Nobody waits while a bike that fits them is free, or could be released in that way.
- **Loans and holds last.** Nothing that one customer does leaves another without their loan, or without a hold that has time left. A hold keeps its deadline, and no change after that leaves it standing.
- **A bike is lent once.** Of two mechanics who lend one loaner, the second is refused. It's out until a mechanic takes it back, or hands its rider their own bike.
- **The desk is true to what's saved.** Every open repair is on it. The finished come first, then the started, then the due by their day, and then the rest. Within a day, and among the rest, they go by people per hour. A waiting customer is counted against only one loaner, and only one that fits.
- **A repair is on one stand.** Of two mechanics who start it, the second is refused. It's only there while it can be worked on, and its mechanic is active.
- **Promises don't change unseen.** Only a mechanic can change one, and only if the page sends back the day that's saved. Moving a day moves all of its unfinished repairs or none, and puts its walk-ins on that mechanic's list to call. Closing the list removes only those that the page sends back.
- **A customer's own page has only their own repairs.** Only they and the mechanics can read their request and its estimate, and a customer can't change another's repair, estimate, start or finish one, or lend a bike.
- **A repair is never deleted.** It keeps its owner and the time that it was asked for, and a canceled or collected one stays so.
- **Disabling an account takes it out of the line.** A mail about a repair is only sent if its account has just been looked up, and wasn't disabled.

### Checked on every change

The server refuses to save a change that gives anyone two loaners, an account two open repairs or a mechanic two on their stand, or in which a customer sets someone else's name. That isn't proved.

### Only tested

Whatever isn't above is only tested. These matter most:

- **The page** shows what the server sent, sends back what was really on the screen, and fits a phone.
- **The mail** tells a customer whether their bike or a loaner is waiting, and what day they're promised, even after the relay has been down or they've been disabled.
- **The calendar** is Copenhagen's. A hold runs out on the right day and hour, and a repair falls due on the right weekday.
- **No other reply tells a customer** of another's loaner, stand or promised day, or of who else is waiting. Those tests don't compare mail or timing.
- **Accounts** can join, sign in and be invited, and an admin's leaving ends the unused invitations to the staff.
- **The desk's counts and sums** are right, and a loaner that comes back in the desk's order goes to the customer whom it named.
- **Valid requests are accepted,** and what's saved outlasts a crash or a failing disk.
- **The upgrade** from before holds had deadlines works on data that the old release wrote. The proofs let it change anyone's repair, once.

One test plays random days at the workshop on both the server and a plain model, and compares the loaners, stands, promises and desk (src/workshop.tests). Another follows the example above (src/readme.tests).

## Putting it online

Stet's pages are experimental. For a hosting service, run these two commands, and ship everything in out/. The second adds a Dockerfile and out/backup. Both use tools that some copies of Stet leave out, and say so if one is missing.

    stet release --verify --target x86_64-linux-gnu
    stet deploy docker

Give the server these settings:

- HOST=0.0.0.0 serves other machines, and PORT is 8080 by default.
- HOSTS lists the names that people call it by, separated by commas, such as workshop.example.com or a router's nas.lan. The server refuses any other, apart from an address or a local name such as localhost.
- STET_BEHIND_PROXY=https says that a proxy in front of it handles TLS. With no proxy, as on a local network, set it to `none`. Passwords and cookies then travel unencrypted.
- DATA is the folder that it saves in, which has to be on a disk that lasts. After the first start, set DATA_THERE=1, so that it won't start empty if that disk is missing.
- ADMIN_EMAIL and ADMIN_PASSWORD add an admin. Use an address that's yours, since its mail can reset the password, and not the example's password. If no admin can sign in, a new address adds another.
- SMTP is the mail relay's HOST:PORT, and SMTP_LOGIN is user:password@HOST if it needs a login. MAIL_FROM is the sender's address, and SITE_URL is where a mail's links lead.

### Backing up

Back up the data folder with `out/backup --from FOLDER --to NEW_FOLDER`, and never with cp. Keep the copy on another machine.

### Upgrading

Back up the data, make a new release as above, and start it on the same DATA in place of the old one. It brings the data up to date by itself.

- Going back may need that backup. A release from before holds had deadlines, before there were stands and promises, or before the lists to call were saved won't start on data that a later one has opened.
- If the old release had no deadlines, each hold begins at the upgrade, and its customer is mailed the deadline. Accounts that were already disabled leave the line then.
- No upgrade ends an invitation. So if an admin was disabled or demoted before the release that saves the lists to call, delete the invited mechanics and admins under **People**.
- Mail that those earlier releases dropped for a disabled customer isn't sent, and reopening a repair doesn't repeat a withdrawal that they made.

## Finding your way

- src/state.stet has the tables, the steps that end every change, and the rules by subject. src/rules.stet spells the rules out.
- The page calls the files that src/routes.stet lists, and each call's claims are at its top. src/terms.stet, src/fairness.stet and src/true_desk.stet define the words that the claims use, and the longer proofs are in src/proofs/.
- src/news.stet decides on the mail, and src/promised_day.stet says when a repair is due or late.
- Each file's tests are in the .tests file of the same name, and the helpers that they share are in src/helpers/. The scripts in test/ run the built server.
- site/src/ has the screens, starting from app.stet. With `stet run --watch`, the app is at http://127.0.0.1:8081, and follows your edits.

The page uses Stet's look, data table, dialogs, toasts, avatars, icons and relative times. The ranking is a plain list and not a data table, since its one order is the point, and sorting it would hide that. The repairs of a day that's being moved and the walk-ins to call are plain lists too, since they're short and all of each is acted on. The people's buttons aren't in a menu, since there's room for them.
