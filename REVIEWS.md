# Reviews

## 2027-01-09, at cd85b26
**No bug was found.**

### What was tried
On the built server, in Chromium and in scenes:

- **Who may do what:** a stranger, an operator calling the toolroom's exports, someone disabled or demoted with a screen open, inviting an address that already has an account, and two leads demoting each other at once.
- **Swaps:** a slow reply, a long outage, going offline and pressing again, the same request after a restart, and Back afterwards.
- **Doing something twice:** double-clicks and double-taps on Take and Call in, at a desk's, a tablet's and a phone's width.
- **Changing an earlier entry:** two people editing one cutter, and a count being typed or corrected as the toolroom ends or sharpens that job.
- **Odd text:** counts and grinds such as 1.200, 0,250 and 0.2505 in English and German, types with punctuation through the stock's and the wear chart's links, numbers with odd spaces, and the cabinet's search and sorting.
- **Size and age:** 2,500 jobs on one cutter and then a restart, a screen left open until its session ended, and data saved by the release at c54afbd.

### For the owner to decide
Each of these was seen. None is counted as a bug, since it's a named gap or could fairly be wanted. The likeliest to hurt comes first.

1. **Should a call-in ask first, or be undoable?** With several part-used cutters on the toolroom's screen, tap Call in on H-5, and tap the same spot half a second later. H-6's card has moved there, so both are called in, and H-6 can only get back to the cabinet by a recorded grind. A quick double-click or double-tap is safe.
2. **Should the toolroom be able to swap for an operator?** This is the open question in NOTES.md. With H-1 out with Ann and H-2 Ready, the toolroom's swap is refused with "Only the person who took H-1 can swap it", though its hand-in would be accepted. The ticket says that "its operator gets another cutter".
3. **Should a swap name its cutter after a long outage?** Ann swaps on H-1's own screen, and every reply is lost for 45 seconds. Once the network is back, the screen shows H-1 waiting and says "This may or may not have been saved. Please check." Nothing there mentions H-2, which is out in her name. She only sees it by going to the cabinet.
4. **Should older types with extra spaces be merged?** README.md lists their two stock rows as a known limit, and swaps follow the same split. With H 1 of type `Hob m2` out, and two Ready cutters that an earlier release saved as `Hob  m2`, a swap says that no other of that type is ready. Those two have no estimate, either.
5. **Should a lapsed invitation stay lapsed?** Tess invites Cy, and is disabled. Cy's link is refused with "This invitation no longer stands". Once Tess is enabled again, the same link works. A test expects that, but NOTES.md says that the person "has to be invited again".
6. **Should invisible characters be dropped from a number?** With H-1 registered, H-1 followed by a zero-width space (U+200B), as might be pasted, is accepted as a second cutter.
7. **Should a cutter's jobs be limited?** README.md says that a script could make a cutter's screen slow. It could also fill the disk: 2,500 jobs on one cutter, each with a note of 300 Chinese characters, took 78 seconds and left 1.6 GB in the data folder. It was still that size after a restart, which put off compacting it.
8. **Should the wear chart have a table?** As README.md says, its dots can't be reached by keyboard, so nor can the cutter that each stands for.

## 2027-01-09, at 118d714
**One bug was found.** It needs two people in the toolroom to change one cutter at about the same time, and it loses no data.

### The bug
**If a cutter's thickness has just been changed, a grind can wear it out unasked, and the page reports a thickness that it doesn't have.**

- **Input.** H-1 is waiting, at 12.000 mm with a minimum of 10.000. The lead types a grind of 0.3 on the toolroom's screen. That screen's open request for changes is then lost, as it might be on Wi-Fi. Tess corrects H-1's starting thickness to 10.200, and 15 seconds later the lead records the grind.
- **The right answer.** It leaves 9.900 mm, so the page should ask first, or say that the cutter has changed. NOTES.md says that a grind that takes a cutter below its minimum is recorded "after the page has asked once more". Any thickness that it then reports should be 9.900.
- **What it did.** It asked nothing, and said "H-1 is now 11.700 mm thick." H-1 was saved at 9.900 and Worn out. Nothing warned that the screen was behind.

That was seen on the built server in Chromium, where one lost request left the screen behind for 28 seconds. With a sound connection it caught up in a tenth of a second, and asked. In a scene, call `tab.set_network(:late_reply(20s), only: "live")` before Tess's change.

Scenes showed three more cases, each starting from the same thicknesses:

- **A wrong thickness, with no network fault.** The lead enters a grind of 2.5, and is asked "This wears H-1 out". Tess corrects the starting thickness to 14.000, and ten seconds later the lead presses Record it. The page says "H-1 is now 9.500 mm thick", but it's at 11.500 and Ready.
- **A correction that doesn't ask.** H-1 has two grinds of 0.250. Tess corrects one to 1.500, and the lead, whose screen is behind, does the same to the other. H-1 is worn out at 9.000, and neither was asked.
- **An edit that doesn't ask.** Tess records a grind of 0.3, and the lead, whose screen is behind, saves a minimum of 11.800. H-1 is worn out at 11.700, and neither was asked.

### What was tried
On the built server, in Chromium and in scenes, leaving out what the first review covered:

- **Accounts:** restarting with ADMIN_EMAIL set to a new, an operator's, an invited, a demoted or a disabled address, inviting someone twice or while they're disabled, a lost reply as a password is set or changed, and signing out in another tab.
- **Forms:** Cancel and Escape, a reload or Back as the queue changes, a grind being typed as someone else records that run, changing it after an outage, a Take that arrives three minutes late, and odd addresses.
- **Stored data:** a store that's cut short, damaged or missing a file, and two servers on one folder. It refused to start, and said why. With state.end removed, as its message offers, it opened what was left, with a warning.
- **Text and order:** control, format and space characters in numbers and types, a swap's order against the cabinet's for 20 awkward numbers, sorting a cutter's runs, and counts and thicknesses in English, German and French browsers.
- **Size:** 2,000 cutters with 30,000 runs, and 300 people. Every screen opened in under half a second.
- **Putting it online:** plain HTTP under a local name, and `stet release`, which passed. Its `--verify`, `stet deploy docker` and so out/backup couldn't be tried, since they need tools that weren't installed.

### For the owner to decide
Each of these was seen, and none is counted as a bug. The first review's eight still stand.

9. **Should a change on People ask first?** Press Make toolroom on a lead's row, and press the same spot 0.6 seconds later. Make lead has moved there, so they're a lead again. Disable turns into Enable in the same way. A quick double-click is safe, as in case 1.
10. **Should a thickness with three decimals be taken in any language?** A German or Italian browser refuses both 14,125 and 14.125 with "That could be two numbers", and 14.000 too, though the page writes thicknesses that way. It offers 14125, which is over the limit, or a fourth decimal such as 14,1250, which works.
11. **Should a long type wrap in the cabinet?** At 820 pixels, as on an upright tablet, one type of 47 characters cuts off Gears left and pushes Take out of sight, so the table has to be scrolled sideways. One of 29 fits, and 60 are allowed.
12. **Should a search find a scrapped cutter?** Searching for its number gives "No results" until Show scrapped is ticked. Opening it and going Back clears the tick, so it's gone again. The stock's link for a type that's all scrapped gives "No results" too.
13. **Does anyone keep many windows open?** Over plain HTTP under a local name, with seven or more of the app's windows showing in one browser, a screen or a Take sometimes took over 20 seconds. Tabs in the background caused no delay.
