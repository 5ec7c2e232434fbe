# Canal turns

A weekly irrigation schedule (*warabandi*) for the farms along one Punjab canal. The canal officer lists the farms, and the week is shared among them by their land. Each farmer sees when their water comes. Anyone with a farm can try out a change, see everyone's old and new turns, and apply for it. Those who would lose time or gain night hours are mailed, and have seven days to agree or object. The officer then rules, and the new turns start on a Monday morning. NOTES.md has the rules in full.

## Starting it

    ADMIN_EMAIL=you@example.com ADMIN_PASSWORD=… stet run --watch

Open http://127.0.0.1:8081 and sign in with those. List the farms and publish the turns. Farmers join by themselves or are invited at People, and you link each to their farm at Farms. With no mail settings, the mail is printed. It needs Node 22.15 or later.

`stet prove` proves the claims, and `stet test --scripts` runs the tests, some of them in Chromium. After changing a saved type, run `stet accept`.

## What's proved

For every list of farms that can be saved:
- Each farm has one turn, in the canal's order, and turns and travel fill the week exactly, in whole minutes, with no gap or overlap.
- Each turn is at least a minute long, and less than a minute from the farm's exact share by area.
- The farms that a change hurts are exactly those left with fewer minutes, more minutes from 6 pm to 6 am, or no turn.

For everything that the server can save:
- No application is approved until each farm that it hurts has answered, or its seven days have passed. It has to have been heard against the very schedule that it replaces.
- After the first, a schedule is added only by approving an application, has exactly the farms that were heard, and starts in a later week than the ruling. Working out which week it is, and which schedule to show for it, is only tested.
- A schedule, a closed application and a line of history are never changed. An open application's figures and deadline change only when it's heard afresh against a newer schedule, for seven full days.
- An answer is saved only from the account that's linked to its farm, and only in time. Only an officer links accounts, only an officer with no farm rules, and only the applicant withdraws.
- Only one function can open what a farmer wrote with an answer, and it does so only for that farmer or an officer. That no reply then shows it to a neighbor is only tested.

Those proofs rely on Stet's store working as documented.

## What's only tested

- That an application can be approved once it has been heard, and that what's saved is what was asked for. Random seasons are played against a plain model.
- Carrying an application over when another is approved, and setting an answer aside when its farm changes hands.
- Who can see the canal, the mail, and all that the pages show.
- Old screens, lost replies, two people acting at once, restarts, and a canal of 200 farms.

## What it takes on trust

The officer decides whose account speaks for a farm, and can disable a farmer's account, so a dishonest officer could link a friend or silence someone. Each answer stays in the application's history under the name of whoever gave it. Any admin can demote or disable another. The app is in English only.

## Finding your way

- share/ is the arithmetic, which the page and the server both use. Start at turns.stet and harm.stet.
- src/ is the server. state.stet and rules.stet have the data and its rules, and access.stet says who may do what.
- site/src/ is the page. Its tests are in src/, since they run it against the server.

The page uses Stet's look, data table, sortable list, dialogs, combobox, tooltips and icons. The list of farms is edited in a sortable list and not the data table's grid, since its rows have to be dragged into order. There are no toasts, since the result of each action shows where it was taken. Stet has no chart, so the week is drawn by hand.

## Putting it online
Stet's pages are experimental, and `stet doc KNOWN.pages` lists their known bugs.

For a hosting service, run `stet release --verify --target x86_64-linux-gnu` and then `stet deploy docker`, which adds a Dockerfile and out/backup. Ship everything in out/, and give it these settings. `stet doc DEPLOY BACKUPS` has the rest.
- HOST=0.0.0.0 serves other machines, and PORT is 8080 by default. HOSTS lists the names that people call it by, separated by commas, such as notes.example.com or a router's nas.lan or nas.fritz.box. The server refuses any other, apart from an address or a local name such as localhost.
- STET_BEHIND_PROXY=https says that a proxy in front of it handles TLS. With no proxy, as on a local network, set it to `none`. Passwords and cookies then travel unencrypted.
- DATA is the folder that it saves in, which has to be on a disk that lasts. After the first start, set DATA_THERE=1, so that it won't start empty if that disk is missing. Back it up with `out/backup --from FOLDER --to NEW_FOLDER`, and never with cp.
- ADMIN_EMAIL and ADMIN_PASSWORD add an admin, who is the first canal officer. Use an address that's yours, since its mail can reset the password. If no admin can sign in, a new address adds another.
- SMTP is the mail relay's HOST:PORT, and SMTP_LOGIN is user:password@HOST if it needs a login. MAIL_FROM is the sender's address, and SITE_URL is where a mail's links lead.
