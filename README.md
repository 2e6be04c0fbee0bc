# Sharpenings Left

A gear factory's cutter register, which measures what's left of each cutter in gears. Operators take a cutter and hand it in with a count, and the toolroom records the metal that it grinds away. From that history the app estimates the gears left in each cutter and in the cabinet, charts whether longer runs cost more metal per gear, and says which type of cutter will run out first.

    ADMIN_EMAIL=you@example.com ADMIN_PASSWORD=a-long-password stet run

Open http://127.0.0.1:8080 and sign in, as the toolroom lead. Register a few cutters, and invite the others from People. Nobody can join without an invitation, and until mail is set up, each one's link is printed in the terminal. Any lead can demote or disable another. `stet run --watch` reloads as you edit. That and `stet test` need Node 22.15 or later, and some tests need Chromium.

## The estimate

    sharpenings left = (thickness − minimum) ÷ the average grind, rounded down
    gears left       = (sharpenings left + the edge that it has now) × the average run

Each cutter's screen shows these sums. [NOTES.md](NOTES.md) has the rules, and what was decided where the brief is silent.

## What's proved, and what's only tested

These are proved for every change that the server can make, and checked again as each is saved. The proofs trust Stet's store and its accounts.

- Only the toolroom registers or scraps a cutter, changes its starting or minimum thickness, or records or corrects a sharpening.
- Nobody can take a cutter that is out, waiting to be sharpened, below its minimum or scrapped, or take one in someone else's name.
- Only its operator or the toolroom can end a run or change its count.
- A cutter that has been handed in only gets back to the cabinet by a sharpening for that run.
- A cutter's thickness is always more than zero.
- No cutter is deleted, each change to one adds to its log, and the log is never rewritten. That an entry describes its change correctly is only tested.

These are proved of the function that estimates one cutter. Choosing and adding up the runs that its averages come from is only tested.

- The sharpenings left are the most that fit above the minimum, at the average grind.
- A cutter that's below its minimum or scrapped has no gears left. Any other that has an estimate gets an average run from each sharpening, and from its present edge unless it's waiting.

These are proved of the functions that group and judge a type's runs. A run is counted if it cut gears and isn't marked as damage. Finding the type's runs is only tested.

- It's too soon to say exactly when the counted runs can't be divided into two or more shorter ones and two or more longer ones.
- Every counted run is in exactly one group, with all the others of its length, and each group that's compared has at least two.

That there are three groups where possible, and that the split is the most even, are tested against a slow model that tries every split.

Everything else is only tested: the cabinet's total, each group's cost and whether the verdict is Yes or No, the weeks of stock, unique numbers, who may read what, and all that the page shows. The tests include people acting at once, screens that are out of date, lost replies, crashes, and the built server with 1,000 cutters and 10,000 runs, half of them of one type.

## Finding your way

- src/ is the server. Start with cutter.stet for the data, state.stet and rules.stet for the rules, access.stet for who may do what, life.stet for the estimate, and trend.stet for the wear chart's groups, which the code calls bands.
- site/ is the page, which starts in site/src/app.stet.
- The .tests files are the tests. `busy_workshop()` in src/workshop.tests fills a simulated server, which suits screenshots.
- No table is private, since everyone who is signed in may see every cutter. Email addresses are kept with the accounts, and only the toolroom sees them.
- The tables are extra/data_table, and the dialogs, toasts, tooltips and combobox are Stet's widgets. Stet has no part for charts, so those are drawn here. The wear screen's types are links and not widgets/tabs, so that each has an address.

## Putting it online
Stet's pages are experimental, and `stet doc KNOWN.pages` lists their known bugs.

For a hosting service, run `stet release --verify --target x86_64-linux-gnu` and then `stet deploy docker`, which adds a Dockerfile and out/backup. Ship everything in out/, and give it these settings. `stet doc DEPLOY BACKUPS` has the rest.
- HOST=0.0.0.0 serves other machines, and PORT is 8080 by default. HOSTS lists the names that people call it by, separated by commas, such as notes.example.com or a router's nas.lan or nas.fritz.box. The server refuses any other, apart from an address or a local name such as localhost.
- STET_BEHIND_PROXY=https says that a proxy in front of it handles TLS. With no proxy, as on a local network, set it to `none`. Passwords and cookies then travel unencrypted.
- DATA is the folder that it saves in, which has to be on a disk that lasts. After the first start, set DATA_THERE=1, so that it won't start empty if that disk is missing. Back it up with `out/backup --from FOLDER --to NEW_FOLDER`, and never with cp.
- ADMIN_EMAIL and ADMIN_PASSWORD add the toolroom lead, and ADMIN_NAME names them. Use an address that's yours, since its mail can reset the password. If no lead can sign in, a new address adds another.
- SMTP is the mail relay's HOST:PORT, and SMTP_LOGIN is user:password@HOST if it needs a login. MAIL_FROM is the sender's address, and SITE_URL is where a mail's links lead.
