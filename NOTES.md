# Notes

## Open questions about the spec

- Is someone who is only invited to be an admin an admin, when they're disabled or given a lower role? We take it that they aren't, since they can't have invited anyone. So that ends no other invitation.
- Should the upgrade end the unused invitations to be a mechanic or an admin, in case an admin left before it? Earlier releases didn't record demotions, or when anyone was disabled. It ends none, and README.md tells whoever upgrades to look under People.

## Rules that must always hold

### Who may see and do what

- A **visitor** can only join, sign in or reset a password.
- A **customer** asks for a repair, follows it, and changes what they asked for until it's finished. They can cancel it until it has an estimate, unless they have a loaner out.
- A **mechanic** sees every job and loaner. They book repairs for people who walk in, estimate, promise, start, put down, finish, hand back and cancel repairs, and look after and lend the loaners. They can invite and disable customers.
- An **admin** is a mechanic who also gives out roles.
- Once an admin is disabled or demoted, no earlier unused invitation makes anyone a mechanic or an admin.

### Privacy

- Customers see only their own job. They aren't told who else is waiting, who has a loaner, or which mechanic has their bike.
- Only a mechanic can move a day, or see whose repairs are promised for one.
- Only a mechanic can change someone else's job, estimate, promise, start, put down or finish a repair, or add, change, lend or take back a loaner.
- A job keeps its owner, and the time that it was asked for.
- A repair is never deleted, and a canceled or collected one stays so.
- A disabled account gets no mail about its repair.

### Loaners

- A loaner is never offered or lent to someone whose seats or load it can't carry.
- The offer is the smallest free loaner that fits, unless it's then moved, and whoever asked for their repair first is served first.
- Nobody is left waiting while a loaner that fits them is free, or is held for someone who fits a free one.
- Moving a hold leaves its customer with a bike that carries their load.
- No hold outlasts its deadline, and nothing pushes that deadline back. A loan never runs out.
- Nothing that one customer does leaves another without their hold or loan.
- Two mechanics can't lend the same bike. It's out until a mechanic takes it back, or hands its rider their own bike.
- Nobody has two loaners.
- A job can't be closed while its loaner is out.

### Stands and promises

- No repair is on two stands, and no mechanic has two.
- Only a repair that can be worked on is on a stand, and only an active mechanic's. Nothing puts one there but that mechanic's starting it.
- A promised day changes only when a mechanic changes or withdraws it, from a screen that shows it.
- When a day is moved, either all of its unfinished repairs get the new day, or none does. A finished repair keeps its day.
- No day moves without its walk-ins being listed for the mechanic who moved it. No other mechanic sees that list.
- Moving a day changes no estimate, stand, place in line, hold or loan.
- No later change loses the news of a promise while the repair is unfinished.
- Stands and promises never change the line for loaners, a hold or a loan.

### Ranking

- Started repairs aren't ranked. Due ones head the ranking, earliest promised day first.
- Within one day, and for all the rest, repairs are ranked by people put back on the road per hour of work: the owner, and whoever could use the loaner they'd return.
- A waiting customer is counted against only one returning loaner, and only one that can carry their load. Each loaner counts for the first in line whom it fits.
- An account has only one open repair, so nobody can put themselves in line twice.

## Other rules that a user would notice

### Settled by the owner

- Offers don't wait for an estimate.
- A returning loaner follows the line, and not the desk's forecast.
- A finished repair's loaner counts until it's collected.
- A child seat counts as 25 kg, when bikes are compared by size.
- A need may have both seats and kilos, and the loaner has to meet both. So a loaner's kilos are what it takes with its seats filled.
- Every repair counts its owner, even one who has a loaner or doesn't want one.
- The ranking doesn't weigh age.
- An account may ask for ten repairs in a day, by UTC, counting canceled ones. The desk can book any number.
- The ranking doesn't foresee moves. So a loaner may have "nobody left in line for it", though its return would let a hold move and get someone a bike.
- A mechanic may ask for a loaner for an account that's still disabled.
- Asking again after a hold has run out has no limit.

### Stands

- A mechanic can start any unfinished repair that has an estimate and isn't waiting for parts. If someone has it, or their own stand is taken, they're told which.
- Any mechanic can put a started repair down, unless their screen showed it on another stand than the one that it's on. The minutes left become its estimate, and the note stays.
- A repair also leaves its stand when it's finished, canceled or set to wait for parts, or when its mechanic is disabled or made a customer. Any mechanic can finish any repair, started or not.
- The desk lists the started repairs above the ranking, with who has them and since when: the reader's own, and then the first started first. They count as work in the queue. The mechanics' page of one says "On a stand", and the list of repairs says "In the queue".
- The customer's page says that we're working on their bike. There's no mail for that.

### Promises

- A day can be promised, changed or withdrawn on the mechanics' page of the repair, while the repair is unfinished and has an estimate. It's a weekday from today to 90 days on, by Copenhagen's calendar. Holidays aren't known.
- While choosing, the mechanic sees the sum of the estimates of the other unfinished repairs that are promised for that day or earlier, even those that are started or wait for parts.
- The desk and both pages of the repair show the day. It stays when the repair is finished, so it applies again if that's reopened.
- An unfinished repair is due from the start of the weekday before its day, and one weekday sooner for each full 8 hours of its estimate. It's late once its day has ended, and then still ranks as due.
- The desk counts the late repairs, and marks the due and the late, ranked or not. A late repair's customer reads that we're sorry, and gets no mail for that. An open page shows all this within a minute.
- The customer is mailed when a day is given, changed or withdrawn, but not when the same day is promised again. For a walk-in, the mechanic is shown the number to call.

### Moving a day

- From the desk, a mechanic can move any day for which an unfinished repair is promised, even a past one. The earliest is listed first. Its repairs move whether they're ranked, started or waiting for parts.
- The new day is any other that a single repair could be promised for, earlier or later.
- While choosing, they see whose repairs are promised for the old day, the sum of their estimates, and the other work that's promised for the new day or earlier. That leaves out the repairs that are moving.
- If a repair has joined or left that day since their screen showed it, nothing moves, and they can look and press again. A changed estimate doesn't stop it.
- Each customer is mailed as for any change of day. The walk-ins are listed on that mechanic's desk, each with their number and the day that they're now promised, until the mechanic closes the list. It's saved with the move, so it's on all their devices, even after they sign out. A second move adds to it, a refused one adds nobody, and a repair that's canceled or collected leaves it.
- Closing the list removes only those that the screen showed. Someone whom that mechanic has moved again since then stays on it.

### The rest

- A hold runs out at 18:00, Copenhagen time, on the first weekday after the day when it began, or at the next start if the server is down. The customer then leaves the line, as if they'd turned it down, and can't be lent a bike until they or a mechanic ask again.
- Their page, the offer's mail and the desk give the deadline. The desk also shows a walk-in's phone number beside their hold. Their page and the mechanics' page of their repair say that a hold ran out until they ask again.
- The deadline stays as long as they have a hold without a break, even if their need or the bike changes. Holds that run out together are offered on together.
- Holds that were saved before there were deadlines begin at the upgrade, and their customers are mailed the deadline. Accounts that were already disabled leave the line then.
- An offer holds the bike until it runs out, is lent or turned down, or the repair is finished or canceled. A mechanic may lend the bike to someone who is at the desk. Whoever it was held for keeps their place in line.
- After each change's offers, we go down the line. If a bike that fits a waiting customer is held for someone who fits a free one, that hold moves to the smallest such bike, and the first is offered to whoever was waiting. If several holds could move, the smallest bike is released. We don't look for longer chains, and a hold moves for no other reason. The moved customer is mailed the new bike's name, and learns nothing of the other customer.
- Of two bikes of one size, the one that was added first counts as the smaller.
- Changing what a customer carries, or what a held loaner carries, makes the offer again. While a loaner is out, a change that would overload it is refused.
- Someone who has an offer isn't counted against a returning loaner. Nor is someone whose own repair is counted earlier, since they'll be on their own bike by then.
- Returning loaners are counted in this order: finished repairs, started ones (first started first), and then the ranking.
- Of two repairs with the same score, the one that was asked for first is ranked higher.
- A repair isn't ranked until it has an estimate, or while it's waiting for parts.
- Handing a bike back takes back its owner's loaner too. That can't be undone, and nor can canceling. Finishing can, though a bike that was held for them may have gone to the next in line.
- A repair that's booked at the desk belongs to no account, and each one counts as a person. Only mechanics see it.
- A loaner that comes back early is either no longer needed, which takes its rider out of the line, or broken, which puts it out of service.
- Bringing a loaner back broken counts as asking again, unless the repair is finished, the account is disabled, or the request has neither seats nor kilos. A need that's still ticked stays so. The dialog only promises another to someone who will be in line.
- A place in line goes by when the repair was asked for, so someone who turns a loaner down and asks again gets their place back, though not a bike that's now held for someone else.
- No two loaners have the same name, and one can only be removed while it's out of service.
- A loaner that's only being held counts as returning too, since finishing that repair frees it.
- The ranking looks one rider ahead for each loaner, and is worked out again after every change. So a forecast may change as loaners are passed on.
- A customer with an account is mailed when someone else's change brings or ends an offer, or finishes, reopens or cancels their repair, and when their hold runs out. A mail replaces any that hasn't gone out yet. So each one about an unfinished repair says that the bike isn't ready, gives any promised day, and says whether a loaner is held and until when, or is out with them. If the news of a promise hasn't gone out, even a change that causes no mail sends it afresh. Reopening a repair that has ever had a day counts as such news. So if that day was withdrawn, the mail says that we can no longer promise one, even to someone who has heard so. It says nothing of a day if that repair never had one.
- A phone number is only a link if it can be dialed.
- To want a loaner, a customer has to give at least one seat or one kilo.
- An estimate stands if the customer then changes what's wrong, but the repair can't be finished from a screen that doesn't show the change.
- Disabling or demoting an admin ends every unused invitation to be a mechanic or an admin, whoever sent it, and People tells the admins so. Those addresses leave People, and can be invited again. Customers' invitations stay.
- Disabling an account counts as saying that they need no loaner. Their repair stays open, and a loaner that's out stays out. Enabling doesn't undo it, though they or a mechanic may ask again.
- If any mail was kept from a disabled customer, counting one about the hold that disabling ended, they get one mail within 15 minutes of being enabled, however long it's been. It says how things stand by then, even if that's that the repair was canceled. If they missed nothing, or have collected their bike, there's none.
