# Reviews

## 2027-01-09, at cd85b26
**No bug was found.**

### What was tried
On the built server, in Chromium and in scenes:

- **Who may do what:** a stranger, an operator calling the toolroom's exports, someone disabled or demoted with a screen open, inviting an address that already has an account, and two leads demoting each other at once.
- **Swaps:** a slow reply, a long outage, going offline and pressing again, the same request after a restart, and Back afterwards.
- **Doing something twice:** double-clicks and double-taps on Take and Call in, at a desk's, a tablet's and a phone's width.
- **Changing an earlier entry:** two people editing one cutter, and a count being typed or corrected as the toolroom ends or sharpens that job.
- **Odd text:** counts and grinds such as 1.200, 0,250 and 0.2505 in English and German, types with punctuation through the stock's and the wear chart's links, numbers with odd spaces, and the cabinet's search and sorting.
- **Size and age:** 2,500 jobs on one cutter and then a restart, a screen left open until its session ended, and data saved by the release at c54afbd.

### For the owner to decide
Each of these was seen. None is counted as a bug, since it's a named gap or could fairly be wanted. The likeliest to hurt comes first.

1. **Should a call-in ask first, or be undoable?** With several part-used cutters on the toolroom's screen, tap Call in on H-5, and tap the same spot half a second later. H-6's card has moved there, so both are called in, and H-6 can only get back to the cabinet by a recorded grind. A quick double-click or double-tap is safe.
2. **Should the toolroom be able to swap for an operator?** This is the open question in NOTES.md. With H-1 out with Ann and H-2 Ready, the toolroom's swap is refused with "Only the person who took H-1 can swap it", though its hand-in would be accepted. The ticket says that "its operator gets another cutter".
3. **Should a swap name its cutter after a long outage?** Ann swaps on H-1's own screen, and every reply is lost for 45 seconds. Once the network is back, the screen shows H-1 waiting and says "This may or may not have been saved. Please check." Nothing there mentions H-2, which is out in her name. She only sees it by going to the cabinet.
4. **Should older types with extra spaces be merged?** README.md lists their two stock rows as a known limit, and swaps follow the same split. With H 1 of type `Hob m2` out, and two Ready cutters that an earlier release saved as `Hob  m2`, a swap says that no other of that type is ready. Those two have no estimate, either.
5. **Should a lapsed invitation stay lapsed?** Tess invites Cy, and is disabled. Cy's link is refused with "This invitation no longer stands". Once Tess is enabled again, the same link works. A test expects that, but NOTES.md says that the person "has to be invited again".
6. **Should invisible characters be dropped from a number?** With H-1 registered, H-1 followed by a zero-width space (U+200B), as might be pasted, is accepted as a second cutter.
7. **Should a cutter's jobs be limited?** README.md says that a script could make a cutter's screen slow. It could also fill the disk: 2,500 jobs on one cutter, each with a note of 300 Chinese characters, took 78 seconds and left 1.6 GB in the data folder. It was still that size after a restart, which put off compacting it.
8. **Should the wear chart have a table?** As README.md says, its dots can't be reached by keyboard, so nor can the cutter that each stands for.
