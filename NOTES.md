# Notes

## Open questions
None.

## Rules that must always hold

### Who may see and do what
- A visitor can only sign in or join. Someone who has joined sees nothing of the canal but its name until an officer links their account to a farm.
- A farmer sees every turn and every application, who agreed or objected, and each service and paper answer with its names and the officer who recorded it. They can apply for a change, even to a neighbor's figures, withdraw their own application, and answer for their own farms.
- An officer sees all of that, lists the farms, links accounts to farms, and rules. They can also apply, as for a farmer who came to the office. An admin is an officer who also gives out roles.
- An officer can't be linked to a farm. A farmer who is later made an officer or an admin has only a farmer's powers and limits, and sees only what a farmer sees, until another officer unlinks their last farm. Their screen says why.
- Only an officer rules. One who has had a farm never rules on their own application, or on one that was made before they gave the farm up, though they may still link and unlink any farm. One who has never had a farm here may rule on an application in their own name.
- What's written with an answer is read only by the farmer who wrote it in the app, and by the officers who may rule on that application at the time of reading. Having recorded a paper answer, or being linked to the farm later, gives no right to it.

### The week
- A week starts on Monday at 6 am, by India's clock or Pakistan's, as the officer chooses when setting up the canal.
- Turns and travel time fill the week exactly, in whole minutes, with no gap and no overlap.
- Each farm's turn is its share of the week by area, after travel is taken out, to within a minute. No farm is left with no water.
- Once the first schedule is published, the turns change only by an approved application, even for an officer. A published schedule is never edited or removed.
- An approved change starts at 6 am on the Monday that its ruling names, and no later ruling moves it. That Monday is more than 24 hours after the ruling, so no week that has begun is altered. It's at most 26 weeks after the start of the ruling's week, and no earlier than the Monday of a change that was approved before. Any other day is refused with the reason, and is never moved silently, and the application stays open.
- A new farm never inherits another's farmer or answers.

### Being heard
- A change hurts a farm if it would have fewer minutes, more night minutes, or no turn at all. One minute is enough. Night is from 6 pm to 6 am, and only a farm's own turn counts, not the water's travel to it.
- The old and new turns leave out no farm: every old farm and every added one has a row, on the application's page, on the form and in print.
- No change is approved until every farm that it hurts has answered, or has had its own seven days, to the minute.
- A farm's seven days run from the latest of these, even if its time had run out: the hearing's start, its being linked or unlinked, its account's being enabled again, its farmer's accepting their invitation, and its being served. Nothing shortens them, and nothing else moves them, not even an outage. Links and acceptances from before their rules move no deadline.
- A farm's time doesn't count as passed while its account is disabled, or is an invitation that hasn't been accepted, however long that lasts and even if the invitation has expired. An answer that was given earlier stands.
- Only its own farmer answers for a farm that has an account, even a disabled one. Every answer comes within its farm's time.
- An answer or a service counts only for the hearing, and so the old and new turns, that it was given in. What's applied for can't be altered under those who are answering, and nothing is recorded from a screen that shows an earlier hearing.
- An objection doesn't block a change. The officer has to give reasons, but may approve in spite of it.
- Refusing and withdrawing never have to wait, and need no service and no Monday.
- A closed application stays closed, and nothing is ever erased from an application's history.

### Being heard on paper
- A hurt farm with no account has no deadline, and no change that hurts it is approved, until it has been served for that very hearing. That goes for applications that were open before this rule.
- Only an officer who may rule on an open application records a service or a paper answer, and only for a hurt farm with no account. A paper answer is recorded only once the farm has been served.
- A farm is served once in a hearing, as of the moment that's recorded. If any of several farms is refused, none is saved.
- No officer approves early on an answer that they recorded themselves. Whoever recorded a farm's latest answer waits out its seven days, and the others needn't.

### When a farm changes hands
- Linking a farm, unlinking it or giving it to another account sets aside its answers and services in every open hearing, even an objection on paper. If that leaves it with no account, it has to be served anew.
- No change that hurts a farm is approved within seven days of the farm's being taken from an account, or of its being linked if it had ever been served. That holds whatever is answered, whenever the change was applied for, and for whichever application or under whichever release the farm was served. Correcting a mistaken link and deleting an invitation both take a farm. A never-served farm's first link starts no wait.
- Whoever has a farm taken from their account is mailed its name, the officer's and the time, and nothing else of the canal. That letter goes even if their account is disabled or deleted, or they've been given the farm back.

## Other rules that a user would notice

### The turns
- Minutes that are left over after sharing go to the farms that lost most by rounding, and in a tie to the one nearer the outlet.
- The canal's name and clock are fixed once the first schedule is published.
- A farmer is shown each of their farms' next turn, however far off. A farm can be linked as soon as it has a turn to come, and the farmer of one that's removed keeps their access until an officer unlinks them.
- Each row of the week's chart runs from 6 am to 6 am. A band above it marks the night, and names the day that begins at midnight. A farm has one color by day and by night.

### Farms and their names
- A canal has up to 200 farms, each with a different name, and of 0.01 to 10,000 acres. Names are the same if they differ only in case, or by characters that don't show. That includes joiners, and the kind or number of spaces.
- A new farm's name is refused, with the reason, if it has a line break, a control character, or a character that overrides, embeds or isolates the direction of text, or if nothing in it shows. Joiners and the plain left-to-right and right-to-left marks are accepted. A name that's published, or in an application that's already open, stays as it is and stops nothing.
- The list at Farms, the dialog for linking and each printed sheet's heading say if a farm is coming, going or gone, and from what Monday, whether or not another has its name. One that's removed before its first turn says so instead, with the application that added it.

### Applying
- An application can change areas, travel minutes and the order, and can add or remove farms. To pass a farm to someone else, remove it and add theirs, so that the old farmer is heard.
- Removing a farm on the application form adds its travel minutes to the next farm's, which is listed as a change and can be altered. Removing the last farm adds nothing, and nor does a removal from the officer's first list.
- After an addition or a move, the form names each existing farm that now follows a different farm, or the outlet, and asks the applicant to check its minutes. It does so too if a removed farm's minutes weren't passed on, as when they were blank. That doesn't stop anyone applying.
- A half-entered application is kept on the device. If another change is approved before it's opened again, its text is only quoted, to be entered afresh.
- A farmer has one open application at a time, and can make three in 24 hours. By applying, they agree for any farm of theirs that it hurts.
- An application's old turns may be from a schedule that hasn't started. Its page then says so, even once it's closed, and a notice gives that schedule's Monday. A letter or a printed new turn goes by the farm instead: it gives the first Monday on which the farm's old turn is due, and has no such note if the farm has that turn this week.

### Answering
- A farm's answer can be changed until its time is up or the officer rules, in the app or on paper. An objection needs a reason.
- A service is by hand or posted at the farm, and names who served it and a witness. A paper answer names who signed and a witness. Each name is required, and has up to 100 characters. A service can't be corrected or taken back.
- Everyone who can see an open application sees each hurt farm's own deadline, and all that an approval waits for. For an invitation, officers are told that they can send another, or unlink the farm and serve it. An officer who has to wait on an answer that they recorded is told so. On a closed application, a farm that was never served shows "No answer".
- The list of applications shows officers how many farms each has yet to serve. For those who may rule on it, that counts among their things to do.

### Ruling
- Every ruling needs reasons, which all the farmers can read.
- The form for ruling lists the Mondays that can be chosen, begins with the earliest, and warns that a late one holds back any change that follows. If the chosen one comes too near while the form is open, it stays chosen until the officer picks another or is refused. After that refusal the form has the new earliest, beside the reason, and has to be sent again.
- The confirmation, the application's page and history, the letters and the printed new turns give the chosen Monday. The first screen has a reminder for each coming Monday on which new turns start.
- When one application is approved, each other open one is worked out again on top of it, and is heard afresh. If the two changed the same thing, or don't fit together, the other one is closed as overtaken.

### Printing and mail
- Any officer with no farm can print, even one who may not rule on the application, and printing records nothing. While it's open, that's a notice for each hurt farm with no account, served or not. Once it's approved, it's the new turn of each farm with no account, including one that it adds or removes, with a warning if another change has been approved since.
- Each notice starts a new page, and is never cut short, so a long one runs over one sheet.
- Farmers are mailed when a change would hurt them, and when it's refused, withdrawn or overtaken. Everyone is mailed their new turn when one is approved.
- A farmer who is linked to a hurt farm while the application is open, whose disabled account is enabled again, or who accepts their invitation, is mailed then, unless the farm has an answer. A letter gives the farm's own deadline, or says that it has passed. Until an invitation is accepted, it says instead that the seven days start then.
- A letter that can't be sent, even to a full mailbox, is tried again for two weeks.
