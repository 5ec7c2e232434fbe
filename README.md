# Canal turns

The farms along a Punjab canal take its whole flow in turns, by a weekly schedule called the *warabandi*. This web app keeps that schedule for one canal, and sees that nobody's turn is made worse until they've had their say.

The canal officer lists the farms, and the app shares the week among them by their land. Each farmer can see when their water comes, and can apply for a change. The app then shows everyone's old and new turns. Those who would lose time or gain night hours are mailed, and have seven days to agree or object. A farm with no account is served with a printed notice instead, and answers on paper. The officer then rules, and chooses the Monday on which the new turns start. NOTES.md has the rules that aren't given here.

## Trying it

You need Stet, and Node 22.15 or later. Start the server in this folder, and leave it running:

    ADMIN_EMAIL=admin@example.com ADMIN_PASSWORD=a-password stet run --watch

It keeps its data in data/, so remove that folder first if you've run it before and want to begin again. When the server has been built, open http://127.0.0.1:8081. You'll play four people in turn. To stop being one, press their name in the menu, and then **Sign out**.

1. **Have three farmers join.** Press **Create an account**, enter amar@example.com, the name Amar and the password `a-password`, and press **Join**. The server sends no mail here, but prints it in your terminal. Enter the code from there, press **Join** again, and sign out. Do the same for Bano (bano@example.com) and Chet (chet@example.com).
2. **Publish the turns.** Sign in as the officer, with admin@example.com and `a-password`, and press **List the farms**. Use **Add a farm** to enter Amar, Bano and Chet, each with 6 acres and 10 travel minutes. Press **Save and see the turns**, **Publish these turns** and **Publish**. Travel takes 30 minutes of the week, and they share the rest equally:

   | Farm | From | Until | Turn | At night |
   |-|-|-|-|-|
   | Amar | Mon 6:10 am | Wed 2:00 pm | 55 h 50 min | 24 h |
   | Bano | Wed 2:10 pm | Fri 10:00 pm | 55 h 50 min | 28 h |
   | Chet | Fri 10:10 pm | Mon 6:00 am | 55 h 50 min | 31 h 50 min |

3. **Say whose each farm is.** At **Farms**, press **Link** beside each farm, choose the account with its name, and press **Save**.
4. **Apply for a change.** Sign in as Amar, and at **Applications**, press **Apply for a change**. Change his acres to 9, and the form shows what that would do:

   | Farm | New turn | Time | At night | Answer |
   |-|-|-|-|-|
   | Amar | Mon 6:10 am to Thu 5:57 am | +15 h 57 min | +11 h 57 min | You'd agree |
   | Bano | Thu 6:07 am to Sat 5:59 am | −7 h 58 min | −4 h 1 min | Would be asked |
   | Chet | Sat 6:09 am to Mon 6:00 am | −7 h 59 min | −7 h 50 min | Would be asked |

   Give a reason, such as "I bought three acres.", and press **Apply**. The page says "3 farms asked: 1 agreed, 0 objected, 2 not answered". Amar is one of the three because he gains night hours, and he has agreed by applying.
5. **Answer.** Sign in as Bano, and press **See it and answer**. She's told of her farm, "It loses 7 h 58 min a week." Press **I agree**. Then sign in as Chet, press **See it and answer**, write "My wheat needs it.", and press **I object**. The page says "3 farms asked: 2 agreed, 1 objected, 0 not answered".
6. **Rule.** Everyone has answered, so there's no week to wait. Sign in as the officer, press **See it and rule**, write your reasons, and press **Approve**. The app warns, "This overrules 1 objection." Press **Yes, approve**.

The new turns start at 6 am on the first Monday that's more than 24 hours away. At **Turns**, press **See that week**. Amar has 71 h 47 min, Bano has 47 h 52 min, and Chet has 47 h 51 min.

## What's proved

`stet prove` shows that these hold for every input. They're about what the server works out, saves and replies, under this release, and they rely on Stet's store and sign-in working as documented. The next two sections say what they leave out.

For every list of farms that can be published or applied for:
- Each farm has one turn, in the canal's order, and turns and travel fill the week exactly, in whole minutes, with no gap or overlap.
- Each turn is at least a minute long, and less than a minute from the farm's exact share by area.
- The farms that a change hurts are exactly those left with fewer minutes, more minutes from 6 pm to 6 am, or no turn.
- The old and new turns that are worked out have every old farm and every added one.

For the calendar:
- A week runs from 6 am on Monday by the canal's clock, and has the farms of the latest schedule that has begun by then.
- The weeks can be seen as far as the one in which the last approved change starts, or two weeks ahead if that's further, and no further.
- Each turn that a farmer is told is coming is a real turn of the week that it's given for.

For each hearing, the rules below hold. In them, a farm "has an account" once it's linked, even to an invitation that was never accepted. Its seven days run whether or not its farmer got the letter.
- No application is approved until each farm that it hurts has answered, or has had its own seven days. Silence doesn't count while a farm's account is listed as disabled, or as an invitation that hasn't been accepted.
- The farms are heard against the latest approved schedule, even if that hasn't started.
- A hurt farm with no account must also have been served for that very hearing, and have answered or had seven days since.
- No application is approved within seven days of a hurt farm's being taken from an account, whatever was answered.
- Nor is one approved within seven days of linking a hurt farm that's listed as having been served. Serving a farm, for any application, lists it for good.
- No officer approves within a hurt farm's seven days if they recorded its latest answer.
- A farm's seven days start again when it's linked, unlinked or served, its account is enabled again, or its invitation is accepted. Nothing else moves them within a hearing, and nothing shortens them unless the server's clock is put back.
- An open application's figures and usual deadline change only when it's heard afresh against a newer schedule, for seven days. It then asks for the same changes as before, from the same old figures, and for no others.
- Only its own account answers for a farm that has one. For any other farm, an officer who may rule records the answer, once the farm has been served, and it's marked as on paper. Either has to come within that farm's time.
- Only an officer who may rule records a service, and only for a hurt farm with no account in an open hearing. It's dated when it's recorded, and isn't recorded again while it stands.
- When a farm is linked, unlinked or changes hands, its answers and services on open applications are set aside, even an objection on paper. Nothing else removes either.

For the schedules and the record:
- The first schedule applies from the week in which it's published. After that, only an approval changes the turns, and to exactly the figures that were heard.
- An approved change starts at 6 am on the Monday that was sent with its ruling, and no later approval brings it in sooner.
- That Monday is more than 24 hours after the ruling, so a week that has begun is never altered. It's at most 26 weeks after the start of the ruling's week, and not before a change that was approved earlier. The check on the day passes every such Monday, and no other day.
- A schedule, a closed application and a line of history are never changed. Each line is in the name of whoever caused it.
- A new farm gets an id that no farm has had, so it inherits no farmer or answer. No farm is renamed.

For who may act:
- Only an officer who has no farm links or unlinks one. No farm is linked to someone who is an officer at the time.
- Only a farmer or an officer applies, and only the applicant withdraws.
- Only an officer with no farm rules. One who has had a farm never rules on their own application, or on one that was made before they gave the farm up.
- An officer who has a farm is never given the permission to invite, disable, enable or delete someone, or to change a role. Nor are they given the list of people and their addresses.

For what a farmer's screens can ask the server, which src/privacy.stet lists by hand:
- No reply or refusal depends on what a neighbor wrote with an answer. That holds for an officer too, if they have a farm or are barred from ruling on that application. What came with a paper answer is hidden from all of those, even whoever recorded it or has the farm now. In the whole server, only one function can open what was written.
- Someone who has a farm gets the same replies about the canal, a week's turns, applying and any one application whatever their role, but for the line that says why.
- Someone who has no farm and isn't an officer learns nothing of the canal but its name.

For mail about an application:
- A letter is written only for someone who has a farm or is an officer at that moment. One about a farm is written only if they still have it, and one that asks for an answer only if the same hearing is open and the farm hasn't answered. No waiting letter that passes those tests is left unwritten.

## What's checked as it runs

A change that breaks one of these isn't saved:
- Each application, answer, service, withdrawal and ruling adds a line of the right kind to the history.
- A farm is answered for at most ten times in a hearing, in the app or on paper, unless it changes hands.
- Only an admin with no farm makes someone an officer, and only an officer with no farm sets someone else's name.
- Whoever loses a farm has a letter waiting about a lost farm.
- A farmer is listed as disabled, or as having yet to accept an invitation, just when their account is.

A new release also refuses to start if a saved farm has an id that hasn't been given out.

## What's only tested

`stet test --scripts` runs the tests, some of them in Chromium. They try these on chosen and random cases, and nothing proves them.

For what's accepted and saved, the tests check that:
- A valid request is accepted, and what's saved is what was entered. For instance, an application that has been heard can be approved, and a never-served farm's first link starts no wait. Random seasons are played against a plain model.
- Every other open application is heard again after an approval, and is overtaken only if the two clash.
- Nothing is recorded from a screen that shows an earlier hearing, a batch of services is saved whole or not at all, and an objection has a reason.
- The limits on applying hold, the right names are refused for a new farm, and a published name stops no application.
- An upgrade finds the farms that an earlier release served, and sends the letters that it left waiting.

For who may see what, they check that:
- Each route refuses the roles that it isn't for. So a farmer, or an officer who has a farm, gets neither the prints nor the officers' screens.
- No mutation's reply gives away a remark or the canal, and email addresses stay hidden.
- A role changes nothing in a farmer's two lists of applications, or in where they're told the water is.

For what people are told, they check that:
- The pages show the right figures, dates and times, and the table of old and new turns has every farm, in print too. The example above is one of these tests.
- A farmer is shown where the water is now, and their own farm's next turn, or a new farm's first.
- An application's page lists what an approval waits for, and a refusal and the list of applications each name the right one of those.
- The form for ruling offers the right Mondays, and never moves the officer's choice without saying why. The history, letters, prints and reminders give the chosen one.
- Removing a farm on the form passes its travel minutes on, and the form asks for the right farms to be checked. The server takes whatever minutes are applied for.
- The right farms get a printed sheet, and it says the right things, such as which farms are coming, going or gone. The page breaks and the chart's colors were only checked by hand, in Chromium.
- Those who are due a letter are mailed it, going by their role and address at the time, even after an outage. A letter about an application doesn't go to a disabled account.
- A letter or a printed new turn says if its old turn hasn't started, and gives the right Monday.

They also try old screens, lost replies, two people acting at once, restarts, and a canal of 200 farms and farmers with 200 open applications, or with 100 approved changes still to start.

## What it takes on trust

The officer decides whose account speaks for a farm. So a dishonest one can still give a farm to a friend, but its farmer is mailed and has seven days to protest outside the app. A farm that has been served has that wait too, but no letter, so its farmer has to hear of the link some other way. For a farm that has never had an account or been served there's no wait, so the friend could answer at once.

The app can't tell whether a notice was really served, or a paper really signed. It shows every farmer who said so and who witnessed it. So one officer can still run out a farm's seven days with a false service, and two, or one with a second account, can hurry an approval with a false answer.

The app knows of an officer's land only if it has been linked to the account that they rule from, so it can't tell if they farm under a second account or a relative's. An officer who has never had a farm may rule on an application in their own name, since they apply for those who come to the office. Any admin can demote or disable another.

Deadlines and weeks go by the server's clock. An outage of the mail or the server adds no time to any deadline or wait.

## Limits

- One approval for a late Monday holds back every later change until then, for up to 26 weeks, and can't be taken back. If it hurts nobody, one officer can apply for it and approve it with no hearing.
- A change can be approved with nobody having been told, if mail is down for the seven days or a service was recorded falsely.
- A farmer whose account is disabled at an approval is never sent the new turn, even once it's enabled, and no sheet can be printed for them.
- An officer who is barred from ruling on an application can still close it as overtaken, by approving another that clashes with it. If it's made again, they may no longer be barred.
- A paper answer can't be entered once the farm's time is up, even if it was handed in on time. The farm then shows "No answer".
- Two applications that each add, remove or move a farm always clash, however far apart the farms are. Approving one overtakes the other.
- On the form, removing a farm that was only just added still passes its travel minutes to the next. That's listed as a change, and can be undone by hand.
- If a farm with a deadline of its own has answered, and its account is then disabled, the page still says that its time "ends" once that day has gone by. It holds nothing up.
- The app is in English only, and the history's dates have no year.
- Only new farms' names are checked for characters that don't show or that turn text around, and not people's names or reasons. Letters of different scripts that look alike count as different.

## Finding your way

share/ has the arithmetic, which the page and the server both use. Start at turns.stet and harm.stet. The page is in site/src/, and its tests are in src/, since they run it against the server. AGENTS.md says how to write a test, and where the helpers are.

src/ is the server:
- state.stet has the data and lists its rules, whose longer checks are in rules.stet, farm_ids.stet and carried.stet. After changing a saved type, run `stet accept`.
- access.stet says who may do what, and privacy.stet proves what stays hidden.
- An application is made in applications.stet, answered in answers.stet or paper.stet, and ruled on in rulings.stet.
- hearings.stet says who is asked and what they've answered, and deadlines.stet how long they have. standings.stet says how each hurt farm stands, and so what an approval waits for.
- handovers.stet has all that follows when a farm changes hands.
- timing.stet says when an application's old and new turns start, and labels.stet which farms are coming or going.
- A *letter* is mail. mailing.stet says who is due one, letters.stet writes it, and outbox.stet sends it. A *notice* is the paper that's served on a farm, and printing.stet gives what's printed.
- upgrades.stet has all that exists only for earlier releases' data.

The page uses Stet's look, data table, sortable list, dialogs, combobox, tooltips and icons. The list of farms is edited in a sortable list and not the data table's grid, since its rows have to be dragged into order. The farms to serve are ticked in the data table and not the combobox's MultiSelect, since half the canal may be served at once. The Monday is picked from a plain select and not a combobox, since there are at most 26, in order. There are no toasts, since the result of each action shows where it was taken. Stet has no chart, so the week is drawn by hand.

## Putting it online

Stet's pages are experimental, and `stet doc KNOWN.pages` lists their known bugs.

For a hosting service, run `stet release --verify --target x86_64-linux-gnu` and then `stet deploy docker`, which adds a Dockerfile and out/backup. Ship everything in out/, and give it these settings. `stet doc DEPLOY BACKUPS` has the rest.
- HOST=0.0.0.0 serves other machines, and PORT is 8080 by default. HOSTS lists the names that people call it by, separated by commas, such as notes.example.com or a router's nas.lan or nas.fritz.box. The server refuses any other, apart from an address or a local name such as localhost.
- STET_BEHIND_PROXY=https says that a proxy in front of it handles TLS. With no proxy, as on a local network, set it to `none`. Passwords and cookies then travel unencrypted.
- DATA is the folder that it saves in, which has to be on a disk that lasts. After the first start, set DATA_THERE=1, so that it won't start empty if that disk is missing. Back it up with `out/backup --from FOLDER --to NEW_FOLDER`, and never with cp.
- ADMIN_EMAIL and ADMIN_PASSWORD add an admin, who is the first canal officer. Use an address that's yours, since its mail can reset the password. If no admin can sign in, a new address adds another.
- SMTP is the mail relay's HOST:PORT, and SMTP_LOGIN is user:password@HOST if it needs a login. MAIL_FROM is the sender's address, and SITE_URL is where a mail's links lead.

## Upgrading

Back up first, and then start the new release on the same DATA. It fills in its lists of disabled accounts, invitations and served farms from the accounts and the history, and sends any mail that was waiting.

An application that's already open follows the new release's rules. So it can't be approved until its hurt farms with no account have been served. If one had been served and then linked, its wait runs from that link, or from its account's being enabled again if that was later.

What an earlier release didn't record is lost. A farm that was given up before that was recorded bars no officer from ruling. A link, an unlinking, an enabled account or an accepted invitation that wasn't recorded moves no deadline and holds nothing up.

The safe way to go back is to restore the backup. An earlier release won't start on data with records that it doesn't know, unless it's told to drop them (`stet doc STORE-MIGRATIONS.back`), and that isn't enough for one from before paper hearings once a service has been recorded. One that does start doesn't keep the later rules. In particular, if it doesn't let the officer choose the Monday, don't approve anything with it while a change is still to start, or that change may come in early.
