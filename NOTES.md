# Notes

There are no open questions about the spec. A rule that's marked *(settled)* was once one, and the owner has decided it.

## Rules that must always hold

### Who may see and do what

- A **visitor**, who isn't signed in, can only join, sign in or reset a password.
- A **customer** asks for a repair, follows it, and changes what they asked for until it's finished. They can cancel it until it has an estimate, unless they have a loaner out.
- Customers see only their own job. They aren't told who else is waiting, who has a loaner, which mechanic has their bike, or whose repairs are promised for a day.
- A **mechanic** sees every job and loaner, and can invite and disable customers. Only a mechanic can change someone else's job, book a walk-in's, estimate, promise, start, put down, finish or hand back a repair, move a day, or add, change, lend or take back a loaner.
- An **admin** is a mechanic who also gives out roles. Once one is disabled or demoted, no earlier unused invitation makes anyone a mechanic or an admin.

### Repairs

- A job keeps its owner, and the time that it was asked for.
- A repair is never deleted, and a canceled or collected one stays so.
- An account has only one open repair, so nobody can put themselves in line twice.

### Loaners and holds

- A loaner is never held for or lent to someone whose seats or load it can't carry, even when a hold moves.
- The offer is the smallest free loaner that fits, unless it's then moved, and whoever asked for their repair first is served first.
- Nobody is left waiting while a loaner that fits them is free, or is held for someone who fits a free one.
- No hold outlasts its deadline, and nothing pushes that deadline back. A loan never runs out.
- Nothing that one customer does leaves another without their hold or loan.
- Two mechanics can't lend the same bike, and nobody has two loaners.
- A loaner is out until a mechanic takes it back, or hands its rider their own bike. Their job can't be closed meanwhile.

### Stands and promises

- No repair is on two stands, and no mechanic has two.
- Only a repair that can be worked on is on a stand, and only an active mechanic's. That's one that's unfinished, has an estimate and isn't waiting for parts. Nothing puts it there but that mechanic's starting it.
- A promised day changes only when a mechanic changes or withdraws it, from a screen that shows it.
- When a day is moved, either all of its unfinished repairs get the new day, or none does. A finished repair keeps its day, and no estimate or stand changes.
- No day moves without its walk-ins being listed for the mechanic who moved it. No other mechanic sees that list.
- Stands, promises and moving a day never change the line for loaners, a hold or a loan.

### Ranking

- Started repairs aren't ranked. Due ones head the ranking, earliest promised day first.
- Within one day, and for all the rest, repairs are ranked by people put back on the road per hour of work: the owner, and whoever could use the loaner they'd return.
- A waiting customer is counted against only one returning loaner, and only one that can carry their load. Each loaner counts for the first in line whom it fits.

### Mail

- A disabled account gets no mail about its repair.
- No later change loses the news of a promise while the repair is unfinished.

## Other rules that a user would notice

### Repairs

- An account may ask for ten repairs in a day, by UTC, counting canceled ones. The desk can book any number. *(settled)*
- A repair that's booked at the desk is a walk-in's. It belongs to no account, only mechanics see it, and each one counts as a person.
- A walk-in gets no mail, so the mechanics are shown their number beside their hold and their promised day. A phone number is only a link if it can be dialed.
- An estimate stands if the customer then changes what's wrong, but the repair can't be finished from a screen that doesn't show the change.
- Any mechanic can finish any repair, and reopen it until it's handed back. A bike that was held for its customer may have gone to the next in line by then.

### Loaners

- To want a loaner, a customer has to give at least one seat or one kilo.
- A need may have both seats and kilos, and the loaner has to meet both. So a loaner's kilos are what it takes with its seats filled. *(settled)*
- When bikes are compared by size, a child seat counts as 25 kg *(settled)*. Of two bikes of one size, the one that was added first counts as the smaller.
- No two loaners have the same name, and one can only be removed while it's out of service.
- While a loaner is out, a change that would overload it is refused.
- Handing a bike back takes back its owner's loaner too. A loaner that comes back earlier is either no longer needed, which takes its rider out of the line, or broken, which puts it out of service.
- Bringing a loaner back broken counts as asking again, unless the repair is finished, the account is disabled, or the request has neither seats nor kilos. A need that's still ticked stays so. The dialog only promises another to someone who will be in line.

### The line and the holds

- A place in line goes by when the repair was asked for. So someone who leaves the line and asks again gets their place back, though not a bike that's now held for someone else.
- Offers don't wait for an estimate, and a returning loaner follows the line, and not the desk's forecast. *(settled)*
- An offer holds the bike until it runs out, is lent or turned down, or the repair is finished or canceled. Changing what the customer or the bike carries makes the offer again.
- A mechanic may lend a held bike to someone else who is at the desk. Whoever it was held for keeps their place in line.
- A hold's deadline is 18:00, Copenhagen time, on the first weekday after the day when it began. Holidays aren't known. It stays for as long as the customer has a hold without a break, even if their need or the bike changes. Their page, the offer's mail and the desk give it.
- A hold runs out at its deadline, or at the next start if the server is down, and those that run out together are offered on together. The customer leaves the line, and can't be lent a bike until they or a mechanic ask again. Until then, both pages of the repair say that it ran out. There's no limit on asking again *(settled)*.
- After each change's offers, we go down the line. If a bike that fits a waiting customer is held for someone who fits a free one, that hold moves to the smallest such bike, and the first is offered to whoever was waiting. If several holds could move, the smallest bike is released. We don't look for longer chains, and a hold moves for no other reason.

### Ranking

- A repair isn't ranked until it has an estimate, or while it's waiting for parts.
- Every repair counts its owner, even one who has a loaner or doesn't want one. *(settled)*
- The ranking doesn't weigh age *(settled)*, but of two repairs with the same score, the one that was asked for first is ranked higher.
- Returning loaners are counted in this order: finished repairs until they're collected *(settled)*, started ones (first started first), and then the ranking. A loaner that's only being held counts too, since finishing that repair frees it.
- Someone who has an offer isn't counted against a returning loaner. Nor is someone whose own repair is counted earlier, since they'll be on their own bike by then.
- The ranking looks one rider ahead for each loaner, and is worked out again after every change. So a forecast may change as loaners are passed on.
- The ranking doesn't foresee that holds move. So a loaner may have "nobody left in line for it", though its return would let a hold move and get someone a bike. *(settled)*

### Stands

- A mechanic can start any repair that can be worked on. If someone has it, or their own stand is taken, they're told which.
- Any mechanic can put a started repair down, unless their screen showed it on another stand than the one that it's on. The minutes left become its estimate, and the note stays.
- A repair also leaves its stand when it's finished, canceled or set to wait for parts, or when its mechanic is disabled or made a customer.
- The desk lists the started repairs above the ranking, with who has them and since when: the reader's own, and then the first started first. They count as work in the queue.
- The mechanics' page of a started repair says "On a stand", and the customer's says that we're working on their bike.

### Promises

- A day can be promised, changed or withdrawn on the mechanics' page of the repair, while the repair is unfinished and has an estimate. It's a weekday from today to 90 days on, by Copenhagen's calendar. Holidays aren't known.
- While choosing, the mechanic sees the sum of the estimates of the other unfinished repairs that are promised for that day or earlier, even those that are started or wait for parts.
- The desk and both pages of the repair show the day. It stays when the repair is finished, so it applies again if that's reopened.
- An unfinished repair is due from the start of the weekday before its day, and one weekday sooner for each full 8 hours of its estimate. It's late once its day has ended, and then still ranks as due.
- The desk counts the late repairs, and marks the due and the late, ranked or not. A late repair's customer reads that we're sorry. An open page shows all this within a minute.

### Moving a day

- From the desk, a mechanic can move any day for which an unfinished repair is promised, even a past one. The earliest is listed first. The new day is any other that a single repair could be promised for, earlier or later.
- While choosing, they see whose repairs are promised for the old day, the sum of their estimates, and the other work that's promised for the new day or earlier. That leaves out the repairs that are moving.
- If a repair has joined or left that day since their screen showed it, nothing moves, and they can look and press again. A changed estimate doesn't stop it.
- The walk-ins to call are listed on that mechanic's desk, each with their number and any day that they're now promised. The list is saved, so it's on all their devices, even after they sign out. A second move adds to it, a refused one adds nobody, and a repair that's canceled or collected leaves it.
- Closing the list removes only those that the screen showed. Someone whom that mechanic has moved again since then stays on it.

### Accounts

- Disabling an account counts as saying that they need no loaner. Their repair stays open, and a loaner that's out stays out. Enabling doesn't undo it, though they may then ask again. A mechanic may ask for them even while they're disabled *(settled)*.
- Disabling or demoting an admin ends every unused invitation to be a mechanic or an admin, whoever sent it, and People tells the admins so. Those addresses leave People, and can be invited again.
- Someone who is only invited to be an admin isn't one yet, so disabling or demoting them ends no other invitation. *(settled)*

### Mail

- A customer with an account is mailed when someone else's change brings or ends an offer, moves it to another bike or renames that bike, or finishes, reopens or cancels their repair. They're also mailed when their hold runs out, and when their day is given, changed, moved or withdrawn. They get none just because they borrow or return a loaner, collect their bike or are promised the same day again, or because their repair is started or late.
- A mail replaces any that hasn't gone out yet. So each one about an unfinished repair says that the bike isn't ready, gives any promised day, and says whether a loaner is held and until when, or is out with them.
- A change that puts an unsent mail out of date, and causes none itself, drops it. But if it had news of a promise, and the repair is unfinished, that's sent afresh.
- Reopening a repair that has ever had a day counts as news of a promise. So if that day was withdrawn, the mail says that we can no longer promise one, even to someone who has heard so.
- A disabled customer's mail is kept, counting one about the hold that disabling ended. They get one mail within 15 minutes of being enabled, however long it's been. It says how things stand by then, even if that's that the repair was canceled. If they missed nothing, or have collected their bike, there's none.
