# Notes

## Open questions about the spec

- **Should the ranking count someone whom a move would help?** It doesn't. If Ox is held for Hal, who would fit Mule, and Ida only fits Ox, the desk says that Mule's repair frees it "with nobody left in line for it". Yet finishing that repair gets Ida a bike.
- **May a mechanic ask for a loaner for an account that's still disabled?** They may. That customer gets no mail and can't sign in, and the desk only shows a walk-in's number beside a hold.
- **Should asking again have a limit?** It has none. Two people who never come, and who each ask again when their hold runs out, can pass a bike between them, ahead of everyone who asked later. A mechanic can cancel their repairs, disable them or lend the bike.

## Rules that must always hold

### Who may see and do what

- A **visitor** can only join, sign in or reset a password.
- A **customer** asks for a repair, follows it, and changes what they asked for until it's finished. They can cancel it until it has an estimate, unless they have a loaner out.
- A **mechanic** sees every job and loaner. They book repairs for people who walk in, estimate, finish, hand back and cancel repairs, and look after and lend the loaners. They can invite and disable customers.
- An **admin** is a mechanic who also gives out roles.

### Privacy

- Customers see only their own job. They aren't told who else is waiting, or who has a loaner.
- Only a mechanic can change someone else's job, estimate or finish a repair, or add, change, lend or take back a loaner.
- A job keeps its owner, and the time that it was asked for.
- A repair is never deleted, and a canceled or collected one stays so.

### Loaners

- A loaner is never offered or lent to someone whose seats or load it can't carry.
- The offer is the smallest free loaner that fits, unless it's then moved, and whoever asked for their repair first is served first.
- Nobody is left waiting while a loaner that fits them is free, or is held for someone who fits a free one.
- Moving a hold leaves its customer with a bike that carries their load.
- No hold outlasts its deadline, and nothing pushes that deadline back. A loan never runs out.
- Nothing that one customer does leaves another without their hold or loan.
- Two mechanics can't lend the same bike. It's out until a mechanic takes it back, or hands its rider their own bike.
- Nobody has two loaners.
- A job can't be closed while its loaner is out.

### Ranking

- Repairs are ranked by people put back on the road per hour of work: the owner, and whoever could use the loaner they'd return.
- A waiting customer is counted against only one returning loaner, and only one that can carry their load. Each loaner counts for the first in line whom it fits.
- An account has only one open repair, so nobody can put themselves in line twice.

## Other rules that a user would notice

### Settled by the owner

- Offers don't wait for an estimate.
- A returning loaner follows the line, and not the desk's forecast.
- A finished repair's loaner counts until it's collected.
- A child seat counts as 25 kg, when bikes are compared by size.
- A need may have both seats and kilos, and the loaner has to meet both. So a loaner's kilos are what it takes with its seats filled.
- Every repair counts its owner, even one who has a loaner or doesn't want one.
- The ranking doesn't weigh age.
- An account may ask for ten repairs in a day, by UTC, counting canceled ones. The desk can book any number.

### The rest

- A hold runs out at 18:00, Copenhagen time, on the first weekday after the day when it began, or at the next start if the server is down. The customer then leaves the line, as if they'd turned it down, and can't be lent a bike until they or a mechanic ask again.
- Their page, the offer's mail and the desk give the deadline. The desk also shows a walk-in's phone number beside their hold. Their page and the mechanics' page of their repair say that a hold ran out until they ask again.
- The deadline stays as long as they have a hold without a break, even if their need or the bike changes. Holds that run out together are offered on together.
- Holds that were saved before there were deadlines begin at the upgrade, and their customers are mailed the deadline. Accounts that were already disabled leave the line then.
- An offer holds the bike until it runs out, is lent or turned down, or the repair is finished or canceled. A mechanic may lend the bike to someone who is at the desk. Whoever it was held for keeps their place in line.
- After each change's offers, we go down the line. If a bike that fits a waiting customer is held for someone who fits a free one, that hold moves to the smallest such bike, and the first is offered to whoever was waiting. If several holds could move, the smallest bike is released. We don't look for longer chains, and a hold moves for no other reason. The moved customer is mailed the new bike's name, and learns nothing of the other customer.
- Of two bikes of one size, the one that was added first counts as the smaller.
- Changing what a customer carries, or what a held loaner carries, makes the offer again. While a loaner is out, a change that would overload it is refused.
- Someone who has an offer isn't counted against a returning loaner. Nor is someone whose own repair is ranked higher, since they'll be on their own bike by then.
- The loaners of finished repairs are counted first, since they come back with no more work.
- Of two repairs with the same score, the one that was asked for first is ranked higher.
- A repair isn't ranked until it has an estimate, or while it's waiting for parts.
- Handing a bike back takes back its owner's loaner too. That can't be undone, and nor can canceling. Finishing can, though a bike that was held for them may have gone to the next in line.
- A repair that's booked at the desk belongs to no account, and each one counts as a person. Only mechanics see it.
- A loaner that comes back early is either no longer needed, which takes its rider out of the line, or broken, which puts it out of service and its rider back in line.
- A place in line goes by when the repair was asked for, so someone who turns a loaner down and asks again gets their place back, though not a bike that's now held for someone else.
- No two loaners have the same name, and one can only be removed while it's out of service.
- A loaner that's only being held counts as returning too, since finishing that repair frees it.
- The ranking looks one rider ahead for each loaner, and is worked out again after every change. So a forecast may change as loaners are passed on.
- A customer with an account is mailed when someone else's change brings or ends an offer, or finishes, reopens or cancels their repair, and when their hold runs out. A mail replaces any that hasn't gone out yet. So one about an offer gives its deadline and also says that their bike isn't ready, and one about reopening says whether a loaner is held.
- A phone number is only a link if it can be dialed.
- To want a loaner, a customer has to give at least one seat or one kilo.
- An estimate stands if the customer then changes what's wrong, but the repair can't be finished from a screen that doesn't show the change.
- Disabling an account counts as saying that they need no loaner. Their repair stays open, and a loaner that's out stays out. Enabling doesn't undo it, though they or a mechanic may ask again.
