# Canal turns

A weekly irrigation schedule (*warabandi*) for the farms along one Punjab canal. The canal officer lists the farms, and the week is shared among them by their land. Each farmer sees when their water comes. Anyone with a farm can try out a change, see everyone's old and new turns, and apply for it. Those who would lose time or gain night hours are mailed, and have seven days to agree or object. A farm with no account is served with a printed notice instead, and answers on paper. The officer then rules, and chooses the Monday morning, up to 26 weeks ahead, on which the new turns start. NOTES.md has the rules in full.

## Starting it

    ADMIN_EMAIL=you@example.com ADMIN_PASSWORD=… stet run --watch

Open http://127.0.0.1:8081 and sign in with those. List the farms and publish the turns. Farmers join by themselves or are invited at People, and you link each to their farm at Farms. With no mail settings, the mail is printed. It needs Node 22.15 or later.

`stet prove` proves the claims, and `stet test --scripts` runs the tests, some of them in Chromium. After changing a saved type, run `stet accept`.

## What's proved

The proofs are about what the server works out, saves and replies. That it saves just what was entered, and that the pages, prints and letters show it rightly, is only tested.

For every list of farms that can be published or applied for:
- Each farm has one turn, in the canal's order, and turns and travel fill the week exactly, in whole minutes, with no gap or overlap.
- Each turn is at least a minute long, and less than a minute from the farm's exact share by area.
- The farms that a change hurts are exactly those left with fewer minutes, more minutes from 6 pm to 6 am, or no turn.
- The old and new turns that are worked out have every old farm and every added one. That the table shows them all is only tested.

For the calendar:
- A week runs from 6 am on Monday by the canal's clock, and has the farms of the latest schedule that has begun by then.
- The weeks can be seen as far as the one in which the last approved change starts, or two weeks ahead if that's further, and no further.
- Each turn that a farmer is told is coming is a real turn of the week that it's given for. That it's their own farm's next turn, or a new farm's first, is only tested. So is where the water is now.

For each hearing, the rules below hold. In them, a farm "has an account" once it's linked, even to an invitation that was never accepted. Its seven days run whether or not its farmer got the letter.
- No application is approved until each farm that it hurts has answered, or has had its own seven days. Silence doesn't count while a farm's account is disabled, or is an invitation that hasn't been accepted. That the server's lists of those accounts are right is checked as it runs.
- The farms are heard against the latest approved schedule, even if that hasn't started.
- A hurt farm with no account must also have been served for that very hearing, and have answered or had seven days since.
- No application is approved within seven days of a hurt farm's being taken from an account, whatever was answered.
- Nor is one approved within seven days of linking a hurt farm that had ever been served, for any application. Finding the farms that an earlier release served is only tested, and so is that a never-served farm's first link starts no wait.
- No officer approves within a hurt farm's seven days if they recorded its latest answer.
- A farm's seven days start again when it's linked, unlinked or served, its account is enabled again, or its invitation is accepted. Nothing else moves them within a hearing, and nothing shortens them unless the server's clock is put back.
- An open application's figures and usual deadline change only when it's heard afresh against a newer schedule, for seven days. It then asks for the same changes as before, from the same old figures, and for no others.
- Only its own account answers for a farm that has one. For any other farm, an officer who may rule records the answer, once the farm has been served, and it's marked as on paper. Either has to come within that farm's time.
- Only an officer who may rule records a service, and only for a hurt farm with no account in an open hearing. It's dated when it's recorded, and isn't recorded again while it stands.
- When a farm is linked, unlinked or changes hands, its answers and services on open applications are set aside, even an objection on paper. Nothing else removes either.

For the schedules and the record:
- The first schedule applies from the week in which it's published. After that, only an approval changes the turns, and to exactly the figures that were heard.
- An approved change starts at 6 am on the Monday that was sent with its ruling, and no later approval brings it in sooner.
- That Monday is more than 24 hours after the ruling, so a week that has begun is never altered. It's at most 26 weeks after the start of the ruling's week, and not before a change that was approved earlier. The check on the day passes every such Monday, and no other day.
- A schedule, a closed application and a line of history are never changed. Each line is in the name of whoever caused it.
- A new farm gets an id that no farm has had, so it inherits no farmer or answer. No farm is renamed.

For who may act:
- Only an officer who has no farm links or unlinks one. No farm is linked to someone who is an officer at the time.
- Only a farmer or an officer applies, and only the applicant withdraws.
- Only an officer with no farm rules. One who has had a farm never rules on their own application, or on one that was made before they gave the farm up.
- An officer who has a farm is never given the permission to invite, disable, enable or delete someone, or to change a role. Nor are they given the list of people and their addresses.

For what a farmer's screens can ask the server, which src/privacy.stet lists by hand (that a farmer is refused the prints and the officers' screens is only tested):
- No reply or refusal depends on what a neighbor wrote with an answer. That holds for an officer too, if they have a farm or are barred from ruling on that application. What came with a paper answer is hidden from all of those, even whoever recorded it or has the farm now. In the whole server, only one function can open what was written.
- Someone who has a farm gets the same replies whatever their role, but for the notice that says why. For the two lists of applications, and where the water is now, that's only tested.
- Someone who has no farm and isn't an officer learns nothing of the canal but its name.

For mail about an application:
- A letter is written only for someone who has a farm or is an officer at that moment. One about a farm is written only if they still have it, and one that asks for an answer only if the same hearing is open and the farm hasn't answered. No waiting letter that passes those tests is left unwritten.
- Who is due a letter, looking up their role and address, and holding it back from a disabled account are only tested.

Those proofs rely on Stet's store and sign-in working as documented. They're about the changes that this release saves, and not about rows that an earlier one did. In particular, a farm that was given up under the first release isn't remembered, and one that was linked, unlinked or enabled before farms had their own deadlines moves no deadline and holds nothing up. Nor does an invitation that was accepted under an earlier release.

## What's checked as it runs

A change that breaks one of these isn't saved:
- Each application, answer, service, withdrawal and ruling adds a line of the right kind to the history.
- A farm is answered for at most ten times in a hearing, in the app or on paper, unless it changes hands.
- Only an admin with no farm makes someone an officer, and only an officer with no farm sets someone else's name.
- Whoever loses a farm has a letter waiting about a lost farm.
- A farmer is listed as disabled, or as having yet to accept an invitation, just when their account is.

A new release also refuses to start if a saved farm has an id that hasn't been given out.

## What's only tested

- That valid requests are accepted, such as an approval once an application has been heard, and that what's saved is what was asked for. Random seasons are played against a plain model.
- That every other open application is heard again after an approval, and is overtaken only if the two clash.
- That no mutation's reply gives away a remark or the canal, that email addresses stay hidden, and which roles may call each route, including an officer who has a farm.
- That nothing is recorded from a screen that shows an earlier hearing, that a batch of services is saved whole or not at all, that an objection has a reason, and that the history has the names that were entered.
- Who may print, which farms get a page, and what it says. The page breaks and the chart's colors were only checked by hand, in Chromium.
- Who is mailed and what it says, that mail outlasts an outage, the limits on applying, and all that the pages show, including dates and times.
- Which names are refused, that published ones stop no application, and which farms are shown as coming, going or gone.
- That a letter or a printed new turn says if its old turn hasn't started, and gives the right Monday.
- Which Mondays the form offers, that it never moves the officer's choice without saying why, and that the history, letters, prints and notices give the chosen one.
- That removing a farm on the form passes its travel minutes on, and which farms the form asks to be checked. The server takes whatever minutes are applied for.
- Old screens, lost replies, two people acting at once, restarts, and a canal of 200 farms and farmers with 200 open applications, or 100 approved changes still to start.

## What it takes on trust

The officer decides whose account speaks for a farm. So a dishonest one can still give a farm to a friend, but its farmer is mailed and has seven days to protest outside the app. A farm that has been served has that wait too, but no letter, so its farmer has to hear of the link some other way. For a farm that has never had an account or been served there's no wait, so the friend could answer at once. The app can't tell whether a notice was really served, or a paper really signed. It shows every farmer who said so and who witnessed it. So one officer can still run out a farm's seven days with a false service, and two, or one with a second account, can hurry an approval with a false answer. An outage of the mail or the server adds no time to any deadline or wait. The app knows of an officer's land only if it has been linked to the account that they rule from, so it can't tell if they farm under a second account or a relative's. An officer who has never had a farm may rule on an application in their own name, since they apply for those who come to the office. Any admin can demote or disable another. Deadlines and weeks go by the server's clock. The app is in English only.

## Limits

- One approval for a late Monday holds back every later change until then, for up to 26 weeks, and can't be taken back. If it hurts nobody, one officer can apply for it and approve it with no hearing.
- A change can be approved with nobody having been told, if mail is down for the seven days or a service was recorded falsely.
- A farmer whose account is disabled at an approval is never sent the new turn, even once it's enabled, and no sheet can be printed for them.
- An officer who is barred from ruling on an application can still close it as overtaken, by approving another that clashes with it. If it's made again, they may no longer be barred.
- A paper answer can't be entered once the farm's time is up, even if it was handed in on time. The farm then shows "No answer".
- Two applications that each add, remove or move a farm always clash, however far apart the farms are. Approving one overtakes the other.
- On the form, removing a farm that was only just added still passes its travel minutes to the next. That's listed as a change, and can be undone by hand.
- The history's dates have no year.
- Only new farms' names are checked for characters that don't show or that turn text around, and not people's names or reasons. Letters of different scripts that look alike count as different.

## Finding your way

- share/ is the arithmetic, which the page and the server both use. Start at turns.stet and harm.stet. names.stet says what a farm may be called.
- src/ is the server. state.stet has the data and lists its rules, whose longer tests are in rules.stet, farm_ids.stet and carried.stet. access.stet says who may do what, and privacy.stet proves what stays hidden. notices.stet says who is mailed, and letters.stet what they read. paper.stet records services and paper answers, and printing.stet gives what's printed. labels.stet says which farms are coming or going.
- site/src/ is the page. Its tests are in src/, since they run it against the server.

The page uses Stet's look, data table, sortable list, dialogs, combobox, tooltips and icons. The list of farms is edited in a sortable list and not the data table's grid, since its rows have to be dragged into order. The farms to serve are ticked in the data table and not the combobox's MultiSelect, since half the canal may be served at once. The Monday is picked from a plain select and not a combobox, since there are at most 26, in order. There are no toasts, since the result of each action shows where it was taken. Stet has no chart, so the week is drawn by hand.

## Putting it online
Stet's pages are experimental, and `stet doc KNOWN.pages` lists their known bugs.

For a hosting service, run `stet release --verify --target x86_64-linux-gnu` and then `stet deploy docker`, which adds a Dockerfile and out/backup. Ship everything in out/, and give it these settings. `stet doc DEPLOY BACKUPS` has the rest.
- HOST=0.0.0.0 serves other machines, and PORT is 8080 by default. HOSTS lists the names that people call it by, separated by commas, such as notes.example.com or a router's nas.lan or nas.fritz.box. The server refuses any other, apart from an address or a local name such as localhost.
- STET_BEHIND_PROXY=https says that a proxy in front of it handles TLS. With no proxy, as on a local network, set it to `none`. Passwords and cookies then travel unencrypted.
- DATA is the folder that it saves in, which has to be on a disk that lasts. After the first start, set DATA_THERE=1, so that it won't start empty if that disk is missing. Back it up with `out/backup --from FOLDER --to NEW_FOLDER`, and never with cp.
- ADMIN_EMAIL and ADMIN_PASSWORD add an admin, who is the first canal officer. Use an address that's yours, since its mail can reset the password. If no admin can sign in, a new address adds another.
- SMTP is the mail relay's HOST:PORT, and SMTP_LOGIN is user:password@HOST if it needs a login. MAIL_FROM is the sender's address, and SITE_URL is where a mail's links lead.

Back up before you upgrade. Once a farm has been linked or unlinked, or an account is disabled, a release from before farms had their own deadlines won't start on the data unless it's told to drop those records (`stet doc STORE-MIGRATIONS.back`). Once a service has been recorded, going back to a release from before paper hearings takes a backup. A release from before officers chose the Monday will start on the data, but don't approve anything with it while a change is still to start, or that change may come in early. Once anyone has an unaccepted invitation or a farm has been served, a release from before those held up approvals won't start either, unless it's told to drop the lists of them. Each start fills those lists from the accounts and the history. If an earlier release linked a served farm, its wait runs from that link, or from its account's being enabled again if that was later. After an upgrade from before paper hearings, an application that's already open can't be approved until its hurt farms with no account have been served.
