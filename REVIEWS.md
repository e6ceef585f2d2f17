# Reviews

## 8 January 2027, at 3eeeb5f

### What I tried

- **The built server.** 9,800 random calls, about half of them from six callers at once, with the desk's order, what's due and the loaners checked against a model of my own. Visitors, other customers and outranked staff. Odd text, 2,000 open repairs (the desk took 0.2 s), kills, a second server on the same data, a journal cut short, and a mail relay that refuses some addresses.
- **The page, in scenes.** Dialogs left open over someone else's change, over midnight and over a hold's deadline. Lost replies, reloads, two tabs and an ended session around a move. Odd numbers, dates and addresses, Danish names, and deadlines across summer time.

I found one bug. Nothing that README.md calls proved went wrong.

### Bugs

**1. A day can move without the mechanic ever being shown the walk-ins to call.**

- *Input.* Start as TICKET.md's cases do. Ed is a walk-in (20 12 34 56) who is promised for Tuesday 12 January, and Gus is one who is promised for Friday 15 January. Mads chooses Tuesday and Friday under "Move a day", and presses "Move them". The move is saved, but its reply is lost, and he reloads. In a scene, that's `tab.set_network(:lost_reply(1))`, the click, and `tab.reload()`.
- *The right answer.* His desk lists Ed, with his number. The ticket says that the mechanic is shown the walk-ins until they close that list, and NOTES.md says that the list outlasts a reload. A walk-in gets no mail, so that call is the only way that Ed hears.
- *What it did.* Ed moved to Friday, and the list never appeared. The page said "Your last change may not have been saved before you left. Please check." Checking shows that the move worked, but Ed and Gus now both read "Promised for Friday 15 January", and nothing says which of them moved or has to be called. So Ed comes on Tuesday.
- It also happens with no reload, if replies go on being lost: `:lost_reply(100)`, the click, and `:ok` after 45 s. The dialog then says "This may or may not have been saved", and there's no list. One lost reply, 45 s offline and a server restart each gave the right list.

### For the owner to decide

I saw each of these. They may be deliberate, but they could hurt a customer.

1. **A mail that's given up is lost, and only the server's log says so.** I moved a day while the relay answered "552 Mailbox full" for one customer. That mail was given up at the first try, and wasn't sent once the mailbox had room. After a relay outage of 80 hours, neither Ann nor Cy heard that Tuesday had become 22 January. Should the desk list such customers to call, as it does walk-ins?
2. **A hold runs out on a day when the workshop is closed.** Bus is held for Cy until Tuesday at 18:00, and Mads moves Tuesday's promises because they're closing that day. Her mail gives the new day and the same deadline, and at 18:00 she's out of the line. Likewise, a hold from Wednesday 24 March runs out on Maundy Thursday, and Good Friday can be promised.
3. **The desk's forecast can name the wrong person.** Ann's repair is finished, and she still has Trike (2 seats). Cy waits for 2 seats, and then Ed for 3. The desk puts Bo first, as freeing Van for Ed. If Bo collects before Ann, Van is held for Cy, and Ed waits until Ann comes.
4. **A withdrawn day can go untold.** Cy has been mailed Tuesday. While the relay is down, that day is withdrawn and her repair is finished. She's mailed that it's ready, and then it's reopened. That mail says that it needs more work, and no mail ever takes Tuesday back.
5. **A late "Your repair has been canceled" doesn't say which repair.** While the relay is down, Mads cancels Cy's, and she asks for a new one and has Bus held for her. The only mail that she then gets says that her repair has been canceled.
