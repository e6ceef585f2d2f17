# Reviews

## 8 January 2027, at 3eeeb5f

### What I tried

- **The built server.** 9,800 random calls, about half of them from six callers at once, with the desk's order, what's due and the loaners checked against a model of my own. Visitors, other customers and outranked staff. Odd text, 2,000 open repairs (the desk took 0.2 s), kills, a second server on the same data, a journal cut short, and a mail relay that refuses some addresses.
- **The page, in scenes.** Dialogs left open over someone else's change, over midnight and over a hold's deadline. Lost replies, reloads, two tabs and an ended session around a move. Odd numbers, dates and addresses, Danish names, and deadlines across summer time.

I found one bug. Nothing that README.md calls proved went wrong.

### Bugs

**1. A day can move without the mechanic ever being shown the walk-ins to call.**

- *Input.* Start as TICKET.md's cases do. Ed is a walk-in (20 12 34 56) who is promised for Tuesday 12 January, and Gus is one who is promised for Friday 15 January. Mads chooses Tuesday and Friday under "Move a day", and presses "Move them". The move is saved, but its reply is lost, and he reloads. In a scene, that's `tab.set_network(:lost_reply(1))`, the click, and `tab.reload()`.
- *The right answer.* His desk lists Ed, with his number. The ticket says that the mechanic is shown the walk-ins until they close that list, and NOTES.md says that the list outlasts a reload. A walk-in gets no mail, so that call is the only way that Ed hears.
- *What it did.* Ed moved to Friday, and the list never appeared. The page said "Your last change may not have been saved before you left. Please check." Checking shows that the move worked, but Ed and Gus now both read "Promised for Friday 15 January", and nothing says which of them moved or has to be called. So Ed comes on Tuesday.
- It also happens with no reload, if replies go on being lost: `:lost_reply(100)`, the click, and `:ok` after 45 s. The dialog then says "This may or may not have been saved", and there's no list. One lost reply, 45 s offline and a server restart each gave the right list.

### For the owner to decide

I saw each of these. They may be deliberate, but they could hurt a customer.

1. **A mail that's given up is lost, and only the server's log says so.** I moved a day while the relay answered "552 Mailbox full" for one customer. That mail was given up at the first try, and wasn't sent once the mailbox had room. After a relay outage of 80 hours, neither Ann nor Cy heard that Tuesday had become 22 January. Should the desk list such customers to call, as it does walk-ins?
2. **A hold runs out on a day when the workshop is closed.** Bus is held for Cy until Tuesday at 18:00, and Mads moves Tuesday's promises because they're closing that day. Her mail gives the new day and the same deadline, and at 18:00 she's out of the line. Likewise, a hold from Wednesday 24 March runs out on Maundy Thursday, and Good Friday can be promised.
3. **The desk's forecast can name the wrong person.** Ann's repair is finished, and she still has Trike (2 seats). Cy waits for 2 seats, and then Ed for 3. The desk puts Bo first, as freeing Van for Ed. If Bo collects before Ann, Van is held for Cy, and Ed waits until Ann comes.
4. **A withdrawn day can go untold.** Cy has been mailed Tuesday. While the relay is down, that day is withdrawn and her repair is finished. She's mailed that it's ready, and then it's reopened. That mail says that it needs more work, and no mail ever takes Tuesday back.
5. **A late "Your repair has been canceled" doesn't say which repair.** While the relay is down, Mads cancels Cy's, and she asks for a new one and has Bus held for her. The only mail that she then gets says that her repair has been canceled.

## 8 January 2027, again, at ba1a6ef

The code is the same as in the review above, so its bug and its questions are still open. I looked elsewhere.

### What I tried

- **The built page, in Chromium, with real keys and clicks.** Half-typed dates, five-digit years, "1,5" and "6.000", a double click on Lend, and Back or a reload in the middle of a form. Markup, control characters and emoji in a customer's texts, on each mechanic's screen. A Danish browser in another time zone, and two pages left open for eight minutes. About 3,400 random steps, while a second mechanic changed things, gave no panic.
- **Accounts.** Invitations that are repeated, outranked or withdrawn, addresses with capitals or Danish letters, and a reset link whose account is then disabled. A mechanic who is demoted with each screen open, or disabled with a dialog open.
- **Finishing a repair whose customer changes what's wrong meanwhile,** with another save on its way, offline, in a hidden tab and across a new sign-in. It was refused each time.
- **Years of history.** With 20,000 closed repairs, each search and sort took under a second, and a start 0.3 s. Odd pages, sorts and filters were harmless.
- **Running it.** A relay that puts one customer's mail off (421, 450, 452) held up nobody else's, and after a 450 the mail came five minutes later. A full or failing disk over a hold's deadline, a new ADMIN_EMAIL, a missing or wrong SITE_URL, and DATA_THERE. I didn't try a release or a backup.

### Bugs

I found no new one.

### For the owner to decide

I saw each of these. Where there are customers, they start as in TICKET.md's cases.

1. **An admin who has been disabled can come back by an invitation that they sent.** Before leaving, an admin invites a second address of theirs as an admin, under the name "Mads". Another admin disables them. The link still works, and signs them in as an admin. Until then it's an invited row under People, which doesn't say who sent it. Should disabling someone end their invitations?
2. **A customer who is enabled again never hears what happened meanwhile, unless a promise changed.** Cy is disabled, her repair is finished, and she's enabled an hour later. No mail says that it's ready. Nor does one come if it was reopened after she'd been told to collect it. If she's disabled for just two minutes, she loses Bus, and her last mail still says that it's held for her. README.md says that once the mail is through, a customer knows whether their bike or a loaner is waiting, and doesn't except this.
3. **The desk says to call a walk-in when a hold begins, but not when it ends.** Ox is held for Ed, and the desk gives his number. If Ox is then taken out of service, the number goes, and nothing says to call him before he comes for it. If the hold runs out, he leaves "Who needs a loaner", and only his repair's own page says why. He has no mail or page to tell him to ask again.
4. **One click takes a waiting customer out of the line, and they aren't told.** Mads presses "They don't need one" on Cy's repair. He isn't asked to confirm, as she would be, and the only way back is a checkbox under "Change". Her page had said that we'd email her when it's her turn. Bus is then added, and she gets neither it nor any mail.
5. **A broken loaner doesn't always put its rider back in line,** though NOTES.md says that it does. Ann, who is riding Trike, unticks "A loaner is needed until it's fixed", as she might since she has one. Trike comes back broken, and the dialog says that she "can be offered another". She's offered none, though one that fits is free.
6. **A repair can be canceled for good just after someone has started it.** Mads opens "Cancel this repair?" for Di's, Nina starts it, and he confirms. It's canceled and leaves her stand, with no warning to him. Finishing and handing back are refused if what they go by has changed, but canceling never is.
