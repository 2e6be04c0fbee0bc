# Sharpenings Left

A gear factory's cutter register, which measures what's left of each cutter in gears. Operators take a cutter, and then hand it in with a count, swap it for another of its type, or put it back still sharp. The toolroom can call in one that's part used, and records the metal that it grinds away. From that history the app estimates the gears left in each cutter and in the cabinet, charts whether longer runs cost more metal per gear, and says which type of cutter will run out first.

    ADMIN_EMAIL=you@example.com ADMIN_PASSWORD=a-long-password stet run

Open http://127.0.0.1:8080 and sign in, as the toolroom lead. Register a few cutters, and invite the others from People. Nobody can join without an invitation, and until mail is set up, each one's link is printed in the terminal. Any lead can demote or disable another. `stet run --watch` reloads as you edit. That and `stet test` need Node 22.15 or later, and some tests need Chromium.

## The estimate

    sharpenings left = (thickness − minimum) ÷ the average grind, rounded down
    its edge now     = the average run − the gears on it, never below 0, and 0 while it waits
    gears left       = sharpenings left × the average run + its edge now

A job is one person's use of a cutter, and a run is all the jobs that one sharpening ends. The average run is rounded down too. The averages are its type's until a cutter has three counted runs of its own, and meanwhile the cabinet marks its gears with ≈. Each cutter's screen shows these sums. [NOTES.md](NOTES.md) has the rules, and what was decided where the brief is silent.

## Retiring a type

A type with no gears left shows None left at the top of the stock list, for as long as it has a cutter that isn't scrapped. To retire the type, scrap all its cutters. It turns to Not in use once its pace is zero, which is when nothing has been cut with it for twelve weeks. A type that has no job turns at once.

## Known limits

- Visible characters that look alike still differ, such as a hyphen and a dash, or O and 0. So H-1 and H–1 are two cutters, and types can be split in the same way. A type can also be split by an invisible character that isn't a format or control character, such as a variation selector.
- A number or a type that an earlier release saved with extra spaces, or with format or control characters such as a zero-width space, keeps them until that cutter is next edited. So two cutters may still have numbers that look the same, and one that has the extras can only be edited if it's given a number that's free. A type may still have two stock rows, each with part of its history. A cutter that's registered or edited joins the row without the extras, so edit all of that type's cutters together. Opening Edit and pressing Save is enough.
- There's no daily limit on an account's changes, since everyone is invited and can be disabled. A script that's signed in could make a cutter's log or its list of jobs very long, and its screen slow to load.
- The wear chart has no table of its dots. A dot's cutter is only in its tooltip, so someone with only a keyboard has to look through each cutter's runs.

## What's proved, and what's only tested

One thing is proved of the page: on every screen, it only sends a call-in after a yes to a question. What that question says is only tested. The other proofs are about the server, and they all share these gaps:

- They don't cover the page. What it sends and what it shows are only tested.
- They take each person's role as given. Signing in, invitations and the giving of roles are only tested.
- They trust Stet's store, and its way of matching numbers and types whatever their case. They also trust the functions that drop spaces and invisible characters, which are tested with every invisible one. Two that look alike may still count as different, as Known limits says.
- They say nothing about a request that ends in an internal error, so tests search for those.

### What's saved
These are proved for every change that the server can make, and checked again as each is saved. No change may skip its proof.

- Only the toolroom registers or scraps a cutter, changes its starting or minimum thickness, or records or corrects a sharpening.
- Nobody can take a cutter that is out, waiting to be sharpened, below its minimum or scrapped, or take one in someone else's name.
- Only its operator or the toolroom can end a job or change its count, and once it's sharpened, only the toolroom.
- A job is only recorded as its cutter is handed in or put back still sharp, and a hand-in always records one. A cutter is only put back still sharp with at least one gear, and never below its minimum.
- Only the toolroom calls a cutter in, and only one that's in the cabinet, has gears on its edge and isn't scrapped.
- A cutter that's waiting only gets back to the cabinet by a sharpening, which takes all the jobs on its edge as one run. Until then it keeps the time at which it joined the queue. That the queue is in that order is only tested.
- No job is lost, doubled, or moved to another run or operator, and nothing about it changes but its count. A past run is never made up or removed.
- No cutter is deleted, each change to one adds to its log, and the log is never rewritten.
- No two cutters have the same number, a minimum is never more than the starting thickness, a thickness is always more than zero, and a scrapped cutter is never out. A new release also checks these four on the cutters that are already saved.
- Only the toolroom can set someone else's name.

A run's gears are the sum of its jobs, and at most 1,000,000. That's checked whenever a run is made or loaded.

Two more rules are checked on every save, but aren't proved: no number or type is newly saved with extra spaces in it, or with a format or control character.

### What's accepted
These are proved of the requests to register, edit, take, put back unused, put back still sharp, hand in, swap, call in, sharpen, scrap and restore a cutter, and to correct a count or a grind.

- Each succeeds exactly when it's valid, so a good request is never refused. The claims at the top of its function say what's valid.
- Each then saves what was asked, and changes nothing else about that cutter or any other. The dropping of extra spaces and invisible characters, and that a cutter takes its type's usual spelling, are only tested.
- A grind, a correction or an edit only wears a cutter out if the request has the very thickness and minimum that it leaves, going by the cutter as it's saved. No other request wears one out. That the page only sends figures that the person agreed to is only tested.
- A grind's reply is the thickness that was saved. That the page reports it is only tested.
- A late request can't end or correct a later job, or call in or sharpen a later run, since each has to name the one that it's for.
- Recording a job never raises a cutter's gears left or changes its thickness.
- A swap is refused whenever its hand-in would be, and otherwise only if it would take a cutter in someone else's name. That a refusal has the hand-in's message and saves nothing is only tested.
- A swap records one job, and takes one cutter exactly when another of the type is Ready. Its reply names that cutter, and no third one changes. That a repeated request gets the same reply is only tested.
- The cutter that a swap takes has the fewest gears on its edge, then the least metal above its minimum, and then the first number. That the cabinet lists numbers in the same order is only tested.
- Each change makes the right kind of log entry, with the right figures. That the entry is then saved and shown as it was made is only tested.

### Estimates
These are proved of the function that estimates one cutter. A run is counted if it cut gears and isn't marked as damage.

- The averages come from exactly the cutter's own counted runs if it has three, and otherwise from its type's, and it says which. So one or two runs never decide an estimate while the type has more. A cutter that's in service only has no estimate if there are no runs to go by.
- The sharpenings left are the most that it can have, at the average grind, without going below its minimum.
- A cutter that's below its minimum or scrapped has no gears left. Any other that has an estimate gets an average run, rounded down, from each sharpening. Its present edge adds an average run less the gears on it, never less than zero, and nothing if it's waiting.

These are proved of the server's replies, starting from the saved cutters.

- The cabinet has one row for each cutter. That row and the cutter's screen have its own number, type, thicknesses and gears on its edge. They say Ready exactly when it can be taken, and say exactly when it can be called in.
- A cutter's Gears cut is the sum of its past runs and its edge.
- The cabinet and a cutter's screen give it that same estimate. Its type's runs are those of every cutter of the type, including itself and any that's scrapped, and of no other.
- The cabinet's total is the sum of its rows, and of every saved cutter's estimate. It says how many cutters it leaves out for having none.
- The stock lists each cutter's type once, with the sum of that type's estimates, or with no figure if one is missing.
- A type with no gears left has no weeks left, however long ago it was used, unless all its cutters are scrapped and its pace is zero. A type's pace is never zero while one of its cutters is out, and is zero at once if it has no job and all its cutters are scrapped. Turning those into None left and Not in use is only tested.

### Wear
These are proved of the functions that group and judge a type's runs. That the chart, the list of types and the operator's advice give them the right runs, and pass on their answer, is only tested.

- It's too soon to say exactly when the counted runs can't be divided into two or more shorter ones and two or more longer ones.
- Every counted run is in exactly one group, with all the others of its length, and each group that's compared has at least two.
- A group's cost is the metal of its runs over their gears.
- The longest group is compared with the cheapest other, or the shorter of two that tie, and their difference is given to the nearest percent.
- The answer is Yes exactly when the longest runs cost at least 9.5% more, and the group that's advised then costs no more than any other. They're said to cost less from 9.5% less.

Where the runs are split is only proved in part. That there are three groups whenever that's possible, that the split is the most even one, and how ties go, are tested against a slow model that tries every split.

### Only tested
Everything else is only tested: the rest of the stock's pace and weeks, its counts of cutters, the order of each list, the lists of a cutter's runs and jobs, the question before a well-used edge is put back, reading and writing a thickness in any language, opening an earlier release's data, and who may read what. The tests include drawn cabinets and drawn late or repeated requests that are compared with slow models, people acting at once, screens that are out of date, lost replies, crashes, each screen with the longest text at widths from a phone's to a desk's, and the built server, both on an earlier release's data and with 1,000 cutters and 10,000 runs, half of them of one type.

## Finding your way

- src/ is the server. Start with cutter.stet for the data, state.stet and rules.stet for the rules, access.stet for who may do what, invitations.stet for when a link lapses, life.stet for the estimate, replacement.stet for which cutter a swap takes, wearing_out.stet for agreeing to wear one out, and trend.stet for the wear chart's groups, which the code calls bands. meaning.stet defines the terms that the claims use, and upgrade.stet reads a cutter that was saved before runs had jobs.
- site/ is the page, which starts in site/src/app.stet. typed_mm.stet reads each thickness and grind that's typed.
- The .tests files are the tests. `busy_workshop()` in src/workshop.tests fills a simulated server, which suits screenshots.
- No table is private, since everyone who is signed in may see every cutter. Email addresses are kept with the accounts, and only the toolroom sees them.
- The tables are extra/data_table, and the dialogs, toasts, tooltips and combobox are Stet's widgets. Stet has no part for charts, so those are drawn here. The wear screen's types are links and not widgets/tabs, so that each has an address.

## Putting it online
Stet's pages are experimental, and `stet doc KNOWN.pages` lists their known bugs.

Data from before runs had jobs opens as it is, and each of its runs becomes one job. Back it up before you deploy, since that earlier release can't open what this one saves.

After you deploy, have the toolroom reload any page that's open. One from an earlier release may not send what was agreed to, and is then told that the cutter has changed whenever it would wear one out.

For a hosting service, run `stet release --verify --target x86_64-linux-gnu` and then `stet deploy docker`, which adds a Dockerfile and out/backup. Ship everything in out/, and give it these settings. `stet doc DEPLOY BACKUPS` has the rest.
- HOST=0.0.0.0 serves other machines, and PORT is 8080 by default. HOSTS lists the names that people call it by, separated by commas, such as notes.example.com or a router's nas.lan or nas.fritz.box. The server refuses any other, apart from an address or a local name such as localhost.
- STET_BEHIND_PROXY=https says that a proxy in front of it handles TLS. With no proxy, as on a local network, set it to `none`. Passwords and cookies then travel unencrypted.
- DATA is the folder that it saves in, which has to be on a disk that lasts. After the first start, set DATA_THERE=1, so that it won't start empty if that disk is missing. Back it up with `out/backup --from FOLDER --to NEW_FOLDER`, and never with cp.
- ADMIN_EMAIL and ADMIN_PASSWORD add the toolroom lead, and ADMIN_NAME names them. Use an address that's yours, since its mail can reset the password. If no lead can sign in, a new address adds another.
- SMTP is the mail relay's HOST:PORT, and SMTP_LOGIN is user:password@HOST if it needs a login. MAIL_FROM is the sender's address, and SITE_URL is where a mail's links lead.
