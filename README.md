# Sharpenings Left

This web app tells a gear factory how many gears are left in each of its cutters, which get thinner every time that they're sharpened. An operator takes a cutter, and then hands it in with a count of gears, swaps it for another of its type, or puts it back still sharp. The toolroom records the metal that it grinds away, and can call in a cutter that's part used. From that history the app estimates the gears left in each cutter and in the whole cabinet, charts whether longer runs cost more metal per gear, and says which type of cutter will run out first.

## Trying it

Start a new server from this folder. It saves its data in data/.

    ADMIN_EMAIL=you@example.com ADMIN_PASSWORD=a-long-password stet run

1. Open http://127.0.0.1:8080, and sign in with that address and password. You're the toolroom lead.
2. Press **Register a cutter**. Enter the number `H-1`, the type `Hob m2`, a starting thickness of `12` and a minimum of `10`, and press **Register**. The cabinet says **No history**.
3. Press **Take**, enter `100` as the gears cut, and press **Hand in**.
4. Go to **Toolroom**, enter `0.3` as what was ground off, and press **Record sharpening**.
5. Go back to **Cabinet**. It shows H-1 as **Ready** at **11.700 mm**, with **5** sharpenings and **≈ 600** gears left, and its total is **600**.

Nobody else can get in without an invitation, which you send from **People**. Until mail is set up, each one's link is printed in the terminal. Any lead can demote or disable another.

## The estimate

    sharpenings left = (thickness − minimum) ÷ the average grind, rounded down
    its edge now     = the average run − the gears on it, never below 0, and 0 while it waits
    gears left       = sharpenings left × the average run + its edge now

A job is one person's use of a cutter, and a run is all the jobs that one sharpening ends. In the example, 1.700 mm is enough for 5 grinds of 0.300. Each of those gives a run of 100 gears, and so does the edge that H-1 has now.

The averages only count runs that cut gears and weren't marked as damage, and the average run is rounded down. They're its type's until a cutter has three such runs of its own, and meanwhile the cabinet marks its gears with ≈. Each cutter's screen shows these sums. [NOTES.md](NOTES.md) has the other rules.

## Retiring a type

A type with no gears left shows None left at the top of the stock list, for as long as it has a cutter that isn't scrapped. To retire the type, scrap all its cutters. It turns to Not in use once its pace is zero, which is when nothing has been cut with it for twelve weeks. A type that has no job turns at once.

## Known limits

- Visible characters that look alike still differ, such as a hyphen and a dash, or O and 0. So H-1 and H–1 are two cutters, and types can be split in the same way. A type can also be split by an invisible character that isn't a format or control character, such as a variation selector.
- A number may still consist only of characters that draw nothing, such as U+3164.
- A number or a type that an earlier release saved with extra spaces, or with format or control characters such as a zero-width space, keeps them until that cutter is next edited. So two cutters may still have numbers that look the same, and one that has the extras can only be edited if it's given a number that's free.
- Such a type is split in two. Each part has its own stock row and history, so one may have no estimate, and a swap doesn't take a cutter from the other part. A cutter that's registered or edited joins the part without the extras, so edit all of that type's cutters together. Opening Edit and pressing Save is enough.
- If a swap's replies are lost in a long outage, the page only says that it may or may not have been saved. On the old cutter's own screen, nothing then names the new one, so the operator has to look in the cabinet.
- A search of the cabinet doesn't find a scrapped cutter until Show scrapped is ticked, and opening one and going Back clears the tick. The stock's link for a type that's all scrapped finds nothing either.
- The buttons on People don't ask first, and each gives way to its opposite. So a second press on the same spot, about half a second later, undoes a change of role or a Disable. A quick double-click is safe.
- There's no limit on an account's changes or a cutter's jobs, since everyone is invited and can be disabled. A script that's signed in could make a cutter's screen slow, or fill the disk. In one trial, 2,500 jobs on one cutter with the longest notes left 1.6 GB of data.
- Over plain HTTP, with seven or more of the app's windows showing in one browser, a screen or a Take can take over 20 seconds. Tabs in the background cause no delay.
- The wear chart has no table of its dots. A dot's cutter is only in its tooltip, so someone with only a keyboard has to look through each cutter's runs.

## What's proved, and what's only tested

`stet prove --thorough` proves these of the server, for every input:

- **Who may change what.** Only the toolroom records thickness, or registers, calls in or scraps a cutter. Only its operator or the toolroom can end or correct a job. Nobody can take a cutter that's out, waiting, worn out or scrapped, or take one in another's name.
- **Nothing is lost.** No job is lost, doubled or moved, and no cutter is deleted. Each change to a cutter adds to its log, which is never rewritten. No two cutters have the same number.
- **Requests.** A request to change a cutter succeeds exactly when it's valid, as the claims at the top of its function define that. It then saves what was asked, and changes no other cutter, apart from the one that a swap takes by the rule in NOTES.md. It only wears a cutter out if it gives the very thickness and minimum that it leaves.
- **Estimates.** The cabinet and a cutter's screen are sent the estimate above. The cabinet's total and the stock's gears left are sums of those estimates.
- **Wear.** Given a type's runs, each counted one is in exactly one group, and the groups' costs and the verdict follow NOTES.md. Which runs are given, and that they're split most evenly, are only tested.

Of the page, it's only proved that a call-in is never sent without a yes to a question, by a kind of claim that Stet calls experimental.

The proofs take each person's role as given. They trust Stet's store, its way of ignoring case, and the functions that drop spaces and invisible characters. They say nothing about a request that ends in an internal error.

Two rules are checked on every save, but aren't proved: no number or type is newly saved with extra spaces, or with a format or control character.

Take everything else as only tested. That includes what the page sends and shows, signing in, invitations and roles, who may read what, the stock's pace and weeks, the order of lists, reading a thickness in any language, and opening an earlier release's data. `stet test --thorough --scripts` compares the server with slow models, and tries people acting at once, screens that are out of date, lost replies and crashes. It also runs the built server with 1,000 cutters and 10,000 runs.

## Finding your way

`stet run --watch` reloads as you edit. That and `stet test` need Node 22.15 or later, and some tests need Chromium.

- **The server is in src/.** Start with cutter.stet for the data, state.stet and rules.stet for the rules, and access.stet for who may do what. The requests that change a cutter are in register.stet, floor.stet, toolroom.stet, corrections.stet and scrapping.stet. The estimate is in life.stet, and the wear chart's groups, which the code calls bands, are in trend.stet. The terms that the claims use are in meaning.stet.
- **The page is in site/,** and starts in site/src/app.stet. Its tables are extra/data_table, and its dialogs, toasts, tooltips and combobox are Stet's widgets. Stet has no part for charts, so those are drawn here. The wear screen's types are links and not widgets/tabs, so that each has an address.
- **A module's tests are beside it,** as floor.tests is beside floor.stet. A subject that spans modules has a file of its own, such as calling_in.tests, jobs.tests, swaps.tests or thicknesses.tests. The scripts in test/ run the built server.
- **Helpers that tests share are in src/support/.** Its accounts.tests makes people, steps.tests works cutters on a server, screens.tests reads and fills in screens, and samples.tests builds cutters with no server. `busy_workshop()` in workshop.tests fills a server for screenshots. A scene starts with `play`, from src/main.tests.

## Putting it online
Stet's pages are experimental, and `stet doc KNOWN.pages` lists their known bugs.

Data from before runs had jobs opens as it is, and each of its runs becomes one job. Back it up before you deploy, since that earlier release can't open what this one saves.

After you deploy, have the toolroom reload any page that's open. One from an earlier release may not send what was agreed to, and is then told that the cutter has changed whenever it would wear one out.

For a hosting service, run `stet release --verify --target x86_64-linux-gnu` and then `stet deploy docker`, which adds a Dockerfile and out/backup. Ship everything in out/, and give it these settings. `stet doc DEPLOY BACKUPS` has the rest.
- HOST=0.0.0.0 serves other machines, and PORT is 8080 by default. HOSTS lists the names that people call it by, separated by commas, such as notes.example.com or a router's nas.lan or nas.fritz.box. The server refuses any other, apart from an address or a local name such as localhost.
- STET_BEHIND_PROXY=https says that a proxy in front of it handles TLS. With no proxy, as on a local network, set it to `none`. Passwords and cookies then travel unencrypted.
- DATA is the folder that it saves in, which has to be on a disk that lasts. After the first start, set DATA_THERE=1, so that it won't start empty if that disk is missing. Back it up with `out/backup --from FOLDER --to NEW_FOLDER`, and never with cp.
- ADMIN_EMAIL and ADMIN_PASSWORD add the toolroom lead, and ADMIN_NAME names them. Use an address that's yours, since its mail can reset the password. If no lead can sign in, a new address adds another.
- SMTP is the mail relay's HOST:PORT, and SMTP_LOGIN is user:password@HOST if it needs a login. MAIL_FROM is the sender's address, and SITE_URL is where a mail's links lead.
