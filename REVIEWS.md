# Reviews

## 9 Jan 2027, of b4c5259

### What was tried
- **The built server, with a real mail relay:** a visitor, a stranger and a farmer calling officers' routes; days outside the Monday's limits; eight approvals at once; a kill and a restart; and 200 farms with Urdu and Gurmukhi names, with half of 120 mailboxes refusing mail.
- **Chromium:** the form for ruling while other approvals move the earliest Monday, an objection during the confirmation, an answer during a fresh hearing, a phone's width, and printing 200 farms and 80 notices.
- **Scenes:** the chosen Monday through a reload, Back and a closed tab; a half-entered application during another's approval; a first screen left open; odd ways to type acres; and the gaps below.

Nothing was found wrong in the turns, the calendar or choosing the Monday, and nothing panicked. Going back to an earlier release wasn't tried.

Each case below starts from the ticket's canal: Amar, Bano and Chet have 6 acres and 10 minutes each, and Chet's farm has never had an account. A and B are officers.

### Bugs, worst first

**1. An officer who is barred from ruling can set aside a paper objection to their own application, with no wait and no word to the objector.**
- Input: Amar's farm is linked to his son, and Amar is made an officer. Eight days later Amar applies for that farm to have 9 acres, and the son and Bano agree. A serves Chet, and records his objection. Amar links Chet's farm to the son, who agrees for it. A approves.
- Right answer: the approval is refused for seven days. NOTES.md says that when such an officer links a farm that objects, "its farmer is mailed, the application waits seven days".
- What it did: it was approved in the same minute as the objection. The page said "3 agreed, 0 objected", and the confirmation named no objection, though the history and the form for ruling still quoted it. Chet is told nothing, and is no longer among the farms whose new turn can be printed.
- One officer can do it alone too. A records Chet's objection, links Chet's farm to the applicant, and approves as soon as the applicant has agreed for it.
- NOTES.md also says that a first link starts no wait, and README.md admits that a friend could then answer at once. Neither says that this can override an objection, so the owner has to say which rule gives way.

**2. A farm that's passed on under the same name can't be told from the old one.**
- Input: apply to remove Chet and add a new Chet with the same figures, which is how NOTES.md says to pass a farm on. Hear it on paper, and approve it on 10 Mar from Mon 12 Apr. Open Farms, to link the buyer.
- Right answer: the officer can tell the farm that's coming from the one that's going, since a link decides who is heard for it.
- What it did: Farms has two rows that read "Chet, No account, Link", until 12 Apr. Linked by the second, the buyer is told that the seller's turn of Fri 12 Mar is his, and has no turn from 12 Apr. The printed new turns have two sheets headed "New turn for Chet". One gives a turn, and the other says "your farm is off the canal".

### For the owner to decide
Each of these was seen, and the rules as written allow it.
1. **A farmer whose invitation has expired can't answer, but his time runs.** Chet is invited and linked, and doesn't open the link within its week. Ten days on, Amar applies, and Chet is mailed "You can agree or object". His link has expired, "Forgot your password?" sends nothing, and joining is refused, with advice to ask for a new invitation. He can't be served either, since he "has an account". The application shows only "Waiting", and is approved after seven days. Inviting him again on day six adds no time. Should his time stop, as a disabled account's does?
2. **One approval can hold back every change for 26 weeks.** B applies to double every area, which hurts nobody, and approves it at once from Mon 6 Sep. No other change can then start before that, and it can't be undone. This is the open question in NOTES.md, but it takes only one officer and no hearing.
3. **A change can be approved with nobody having been told.** With mail down for seven days, Amar's application was approved, and the first letter that Bano got said so. Likewise, one officer can record a service that never happened, and approve seven days later.
4. **A letter's "Old turn" may be one that's months from starting.** With Amar's 9 acres approved from 6 Sep, he applies on 10 Mar for 10. Bano's letter gives her old turn as Thu 6:07 am, though her water comes on Wed at 2:10 pm until September. The page and the printed notice warn of that, and the letter doesn't.
5. **A farmer whose account is disabled at an approval is never sent the new turn.** No sheet can be printed for her, and no letter goes once she's enabled, even a month before the change starts.

## 9 Jan 2027, a second review, of 2b23ec2

The code is the same as above, so those findings still stand. This review looked elsewhere.

### What was tried
- **Other releases:** upgrading the first release's data, with letters waiting and an account disabled; going back to four earlier releases; and a form for ruling left open through an upgrade. Each did what README.md says.
- **The built server:** control characters in letters; inviting again, or deleting, a disabled or higher-ranked invitation; a new ADMIN_EMAIL; eight applications, and eight overlapping services, at once; 200 farms with 2,000 closed applications; a journal cut short; and a missing data folder.
- **Chromium:** two officers listing the farms at once; a list that changes while it's being published; adding, moving and removing farms on the form, also during an approval; one farmer with two farms; a shared phone; screens left open through a withdrawal, a demotion, an unlinking and an outage; serving 189 farms on a phone; and printing in dark mode.
- **Scenes:** an application left open past its deadline, and gaps 1, 2, 3 and 6 below.

Nothing panicked, and no saved data was lost. Backups weren't tried, since `stet deploy docker` needs a tool that this machine lacks.

### Bugs

**1. "Everyone's old and new turns" stops at 200 rows without saying so, and the farms that it leaves out are those that lose all their water.**
- Input: publish Farm 1 to Farm 200, each with 5 acres and 2 minutes. Apply to remove Farm 50 and add Buyer in its place with the same figures, which is how NOTES.md says to pass a farm on. Farm 50 objects. Open the application.
- Right answer: 201 rows, with Farm 50's old turn, "No turn" and "Objects". SPEC.md says that the app shows everyone's old and new turns, and a canal may have 200 farms.
- What it did: 200 rows, every one "Not hurt", with no row for Farm 50 and no way to a next page. The officer and Farm 50's farmer saw the same table. The tally and the history did give the objection.
- It happens whenever the old and the added farms come to over 200, and on the form for applying and in print too. With 190 farms and 12 passed on, two of the 12 hurt farms had no row.

### For the owner to decide
Each of these was seen, and the rules as written allow it. They start from the ticket's canal.
1. **An officer who is barred from ruling on an application can still close it, and then refuse it.** Amar applies for 9 acres. Bano's farm is then linked to her son, and she's made an officer, so she may not rule on it. The son applies to double every area, which moves no turn, and she approves that at once. Amar's application is closed as overtaken, with no reasons. When he applies again she's no longer barred, and refuses it. Should she be kept from approving anything that would close it?
2. **A paper objection that's handed in on time is lost if the office enters it late.** Chet is served at noon on Wed 10 Mar, and his notice tells him to get his answer to the office within seven days. At 12:05 on Wed 17 Mar, recording his objection is refused. He's shown as "No answer", and the same officer approves at once, with no objection in the confirmation or the history.
3. **Two changes to the list always clash, however far apart they are.** One application passes Amar's farm to his son, and another passes Chet's to his, with no figure changed. Both have been agreed. Approving the first closes the second as overtaken, so Chet's has to be entered again.
4. **Taking back a farm that was only just added leaves its travel minutes behind.** On the form, add Dev with 30 minutes, move him above Bano, and remove him. The list isn't as it began: it asks for "Bano: travel from 10 to 40 min", which takes 10 minutes from every farm. That's listed as a change, but Dev was never on the canal.
5. **A name can hold invisible characters.** "Chet" followed by a zero-width space (U+200B) is accepted beside Chet, and looks the same. With U+202E after a new farm's name, the rest of its line on the printed notice runs backward, so 91 acres reads "serca 19".
6. **The history gives no year.** Opened 400 days on, a refused application's page has only dates such as "Wed 10 Mar, 12:00 pm", and no year anywhere.
