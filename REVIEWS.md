# Reviews

## 9 Jan 2027, of b4c5259

### What was tried
- **The built server, with a real mail relay:** a visitor, a stranger and a farmer calling officers' routes; days outside the Monday's limits; eight approvals at once; a kill and a restart; and 200 farms with Urdu and Gurmukhi names, with half of 120 mailboxes refusing mail.
- **Chromium:** the form for ruling while other approvals move the earliest Monday, an objection during the confirmation, an answer during a fresh hearing, a phone's width, and printing 200 farms and 80 notices.
- **Scenes:** the chosen Monday through a reload, Back and a closed tab; a half-entered application during another's approval; a first screen left open; odd ways to type acres; and the gaps below.

Nothing was found wrong in the turns, the calendar or choosing the Monday, and nothing panicked. Going back to an earlier release wasn't tried.

Each case below starts from the ticket's canal: Amar, Bano and Chet have 6 acres and 10 minutes each, and Chet's farm has never had an account. A and B are officers.

### Bugs, worst first

**1. An officer who is barred from ruling can set aside a paper objection to their own application, with no wait and no word to the objector.**
- Input: Amar's farm is linked to his son, and Amar is made an officer. Eight days later Amar applies for that farm to have 9 acres, and the son and Bano agree. A serves Chet, and records his objection. Amar links Chet's farm to the son, who agrees for it. A approves.
- Right answer: the approval is refused for seven days. NOTES.md says that when such an officer links a farm that objects, "its farmer is mailed, the application waits seven days".
- What it did: it was approved in the same minute as the objection. The page said "3 agreed, 0 objected", and the confirmation named no objection, though the history and the form for ruling still quoted it. Chet is told nothing, and is no longer among the farms whose new turn can be printed.
- One officer can do it alone too. A records Chet's objection, links Chet's farm to the applicant, and approves as soon as the applicant has agreed for it.
- NOTES.md also says that a first link starts no wait, and README.md admits that a friend could then answer at once. Neither says that this can override an objection, so the owner has to say which rule gives way.

**2. A farm that's passed on under the same name can't be told from the old one.**
- Input: apply to remove Chet and add a new Chet with the same figures, which is how NOTES.md says to pass a farm on. Hear it on paper, and approve it on 10 Mar from Mon 12 Apr. Open Farms, to link the buyer.
- Right answer: the officer can tell the farm that's coming from the one that's going, since a link decides who is heard for it.
- What it did: Farms has two rows that read "Chet, No account, Link", until 12 Apr. Linked by the second, the buyer is told that the seller's turn of Fri 12 Mar is his, and has no turn from 12 Apr. The printed new turns have two sheets headed "New turn for Chet". One gives a turn, and the other says "your farm is off the canal".

### For the owner to decide
Each of these was seen, and the rules as written allow it.
1. **A farmer whose invitation has expired can't answer, but his time runs.** Chet is invited and linked, and doesn't open the link within its week. Ten days on, Amar applies, and Chet is mailed "You can agree or object". His link has expired, "Forgot your password?" sends nothing, and joining is refused, with advice to ask for a new invitation. He can't be served either, since he "has an account". The application shows only "Waiting", and is approved after seven days. Inviting him again on day six adds no time. Should his time stop, as a disabled account's does?
2. **One approval can hold back every change for 26 weeks.** B applies to double every area, which hurts nobody, and approves it at once from Mon 6 Sep. No other change can then start before that, and it can't be undone. This is the open question in NOTES.md, but it takes only one officer and no hearing.
3. **A change can be approved with nobody having been told.** With mail down for seven days, Amar's application was approved, and the first letter that Bano got said so. Likewise, one officer can record a service that never happened, and approve seven days later.
4. **A letter's "Old turn" may be one that's months from starting.** With Amar's 9 acres approved from 6 Sep, he applies on 10 Mar for 10. Bano's letter gives her old turn as Thu 6:07 am, though her water comes on Wed at 2:10 pm until September. The page and the printed notice warn of that, and the letter doesn't.
5. **A farmer whose account is disabled at an approval is never sent the new turn.** No sheet can be printed for her, and no letter goes once she's enabled, even a month before the change starts.
