# Notes

## Open questions
None.

## Rules that must always hold

### Who may see and do what
- A visitor can only sign in or join.
- Someone who has joined sees nothing of the canal but its name until the officer links their account to a farm.
- A farmer sees every turn, every application, and who agreed or objected. They can apply for a change, even to a neighbor's figures, withdraw their own application, and answer for their own farms.
- What a farmer writes with an answer is read only by them, and by the officers who aren't barred from ruling on that application.
- What's written with a paper answer is read only by those who may rule on the application at the time of reading. Having recorded it, or being linked to the farm later, gives no right to it.
- An officer sees all of that, lists the farms, links accounts to farms, and rules. They can also apply, as for a farmer who came to the office.
- An officer can't be linked to a farm. A farmer who is later made an officer or an admin has only a farmer's powers and limits, and sees only what a farmer sees, until another officer unlinks their last farm. Their screen says why.
- Someone who has had a farm never rules on their own application, or on one that was made before they gave the farm up.
- Such an officer may still link and unlink farms, even one that objects to their application. That sets the objection aside, but its farmer is mailed if they had an account, the application waits seven days, and another officer has to rule.
- An officer who has never had a farm here may rule on an application in their own name.
- An admin is an officer who also gives out roles.

### The week
- A week starts on Monday at 6 am, by India's clock or Pakistan's, as the officer chooses when setting up the canal.
- Turns and travel time fill the week exactly, in whole minutes, with no gap and no overlap.
- Each farm's turn is its share of the week by area, after travel is taken out, to within a minute. No farm is left with no water.
- Once the first schedule is published, the turns change only by an approved application. That goes for the officer too.
- A change takes effect only at the start of a week, and never alters a week that has begun.
- An approved change starts at 6 am on the Monday that its ruling names. No later ruling moves it, forward or back.
- That Monday is always more than 24 hours after the ruling, and at most 26 weeks after the start of the ruling's week. It's never before the Monday of a change that was approved earlier, though it may be the same one.
- Any other day is refused with the reason, and the application stays open. The officer's choice is never moved silently.
- A published schedule is never edited or removed.
- A new farm never inherits another's farmer or answers.

### Being heard
- A change hurts a farm if it would have fewer minutes, more night minutes, or no turn at all. One minute is enough.
- Night is from 6 pm to 6 am. Only a farm's own turn counts as its night hours, and not the water's travel to it.
- The old and new turns leave out no farm: every old farm and every added one has a row, on the application's page, on the form and in print.
- No change is approved until every farm that it hurts has answered, or has had its own seven days, to the minute.
- A farm's seven days run from the latest of these, even if its time had run out: the hearing's start, its last being linked or unlinked, its account's last being enabled again, its farmer's accepting their invitation, and its being served. No other farm's time moves. Links and acceptances from before their rules move no deadline, and an outage adds no time.
- A farm's time doesn't count as passed while its account is disabled, however long that is. An answer that was given earlier stands.
- Nor does it count as passed while the farm is linked to an invitation that hasn't been accepted, expired or not, and whenever that was sent.
- No change is approved within seven days of a farm that it hurts being taken from an account, whatever is answered for it and whenever it was applied for. That goes for correcting a mistaken link, and for deleting an invitation.
- Nor is one approved within seven days of linking a farm that it hurts, if that farm had ever been served, for any application and under any release. A never-served farm's first link starts no wait.
- Whoever has a farm taken from their account is mailed its name, the officer's and the time, and nothing else of the canal. That letter goes even if their account is disabled or deleted, or they've been given the farm back.
- Only its own farmer answers for a farm that has an account, even a disabled one. Every answer comes within its farm's time.
- An objection doesn't block a change. The officer has to give reasons, but may approve in spite of it.
- Choosing a later Monday shortens no wait.
- Refusing and withdrawing never have to wait, and need no service and no Monday.
- A farm's time to answer is never shortened, and what is applied for can't be altered under those who are answering.
- An answer counts only for the old and new turns that it was given on.
- Only an officer rules, and a closed application stays closed.
- Nothing is ever erased from an application's history.

### Being heard on paper
- No change is approved until each hurt farm with no account has been served for that very hearing, and has answered or had seven days since. Until it's served it has no deadline. That goes for applications that were open before this rule.
- Only an officer who may rule on an open application records a service or a paper answer, and only for a hurt farm with no account.
- A farm is served once in a hearing, as of the moment that's recorded. If any of several farms is refused, none is saved.
- A paper answer is recorded only for a farm that has been served.
- No officer approves early on an answer that they recorded themselves. Whoever recorded a farm's latest answer waits out its seven days, and the others needn't.
- Linking a farm sets aside its service and its paper answer in every open hearing. A farm that's unlinked, or heard afresh, has to be served anew.
- Nothing is recorded from a screen that shows an earlier hearing.
- Every farmer can read each service and paper answer in the history, with its names and the officer who recorded it.

## Other rules that a user would notice
- Minutes that are left over after sharing go to the farms that lost most by rounding, and in a tie to the one nearer the outlet.
- The first schedule applies from the start of the week in which it's published. The canal's name and clock are fixed from then on.
- The form for ruling lists the Mondays that can be chosen, begins with the earliest, and warns that a late one holds back any change that follows. If the chosen one comes too near while the form is open, it stays chosen until the officer picks another or is refused. After that refusal the form has the new earliest, beside the reason, and has to be sent again.
- The confirmation, the application's page and history, the letters and the printed new turns give the chosen Monday. The first screen has a notice for each coming Monday on which new turns start.
- The weeks can be paged through as far as the last in which an approved change starts, or two weeks ahead if that's further.
- A farmer is shown each of their farms' next turn, however far off. A farm can be linked as soon as it has a turn to come.
- An application is compared with the latest approved schedule, even if that hasn't started yet. Its page then says so, even once it's closed.
- If a farm doesn't have its old turn yet when a letter is written, or its new turn is printed, that says so, and gives the first Monday on which it's due. There's no such note if the approved changes leave its turn as it is this week.
- An application can change areas, travel minutes and the order, and can add or remove farms. It can't rename a farm: to pass one to someone else, remove it and add theirs, so that the old farmer is heard.
- Removing a farm on the application form adds its travel minutes to the next farm's, which is listed as a change and can be altered. Removing the last farm adds nothing, and nor does a removal from the officer's first list.
- After an addition or a move, the form names each existing farm that now follows a different farm, or the outlet, and asks the applicant to check its minutes. It does so too if a removed farm's minutes weren't passed on, as when they were blank. That doesn't stop anyone applying.
- A half-entered application is kept on the device. If another change is approved before it's opened again, its text is only quoted, to be entered afresh.
- A farmer has one open application at a time, and can make three in 24 hours. By applying, they agree for any farm of theirs that it hurts.
- A farmer can change their answer until their farm's time is up or the officer rules, but can give only ten answers for a farm in one hearing. An objection needs a reason. All that goes for paper answers too.
- Every ruling needs reasons, which all the farmers can read.
- When one application is approved, each other open one is worked out again on top of it, and is heard afresh for seven days. If the two changed the same thing, or don't fit together, the other one is closed as overtaken.
- If the officer unlinks a farm, or gives it to a different account, its answers on open applications are set aside.
- Everyone who can see an open application sees each hurt farm's own deadline, and whether it waits for a farm to be served, a disabled account, an invitation, or a farm that was taken from an account or linked after being served. For an invitation, officers are told that they can send another, or unlink the farm and serve it. An officer who has to wait on an answer that they recorded is told so.
- A service is by hand or posted at the farm, and names who served it and a witness. A paper answer names who signed and a witness. Each name is required, and has up to 100 characters. A service can't be corrected or taken back.
- The list of applications shows officers how many farms each has yet to serve. For those who may rule on it, that counts among their things to do.
- Any officer with no farm can print, even one who may not rule on the application, and printing records nothing. While it's open, that's a notice for each hurt farm with no account, served or not. Once it's approved, it's the new turn of each farm with no account, including one that it adds or removes, with a warning if another change has been approved since.
- Each notice starts a new page, and is never cut short, so a long one runs over one sheet.
- On a closed application, a farm that was never served shows "No answer".
- Each row of the week's chart runs from 6 am to 6 am. A band above it marks the night, and names the day that begins at midnight. A farm has one color by day and by night.
- The list at Farms, the dialog for linking and each printed sheet's heading say if a farm is coming, going or gone, and from what Monday, whether or not another has its name. One that's removed before its first turn says so instead, with the application that added it.
- A farmer whose farm is removed keeps their access until the officer unlinks them.
- Farmers are mailed when a change would hurt them, and when it's refused, withdrawn or overtaken. Everyone is mailed their new turn when one is approved.
- A farmer who is linked to a hurt farm while the application is open, whose disabled account is enabled again, or who accepts their invitation, is mailed then, unless the farm has an answer. A letter gives the farm's own deadline, or says that it has passed. Until an invitation is accepted, it says instead that the seven days start then.
- A letter that can't be sent, even to a full mailbox, is tried again for two weeks. The time to answer runs meanwhile.
- A letter about an application that's held up isn't sent to someone who has lost the farm, or their access, meanwhile. Nor does it ask for an answer that has been given, or about a hearing that's over.
- A canal has up to 200 farms, each with a different name, and of 0.01 to 10,000 acres.
- Names are the same if they differ only in case, or by characters that don't show. That includes joiners, and the kind or number of spaces.
- A new farm's name is refused, with the reason, if it has a line break, a control character, or a character that overrides, embeds or isolates the direction of text, or if nothing in it shows. Joiners and the plain left-to-right and right-to-left marks are accepted.
- Names are checked when a first list is published, or a farm is applied for. One that's published, or in an application that's already open, stays as it is and stops nothing.
