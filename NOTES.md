# Notes

## Open questions
- **If an earlier release saved two twins that both have extra spaces or invisible characters, may an edit give one of them the plain number?** That used to be allowed for spaces, and the ticket says to treat the two alike. But it also says that no cutter is newly given a number that differs from another's only by invisible characters, so it's now refused for both. One of the twins has to be renumbered first.

## Rules that always hold
### Who may do what
- Nobody sees anything until they've been invited and have signed in.
- Everyone who is signed in sees every cutter, its history and the charts. Only the toolroom sees email addresses.
- An **operator** takes cutters, and hands in, swaps or puts back the ones that they hold. They can correct their own job's count until the cutter is sharpened, whoever has it.
- The **toolroom** can do that too. It also registers, calls in, sharpens, corrects and scraps cutters, hands one in or puts it back for someone else, corrects any job at any time, and invites or disables operators.
- The **toolroom lead** can do all of that, and gives people their roles. Whoever runs the app, as its admin, is the lead, and so may record thickness.
- An invitation doesn't outlast the rights of those who gave it. Its link only works while whoever last sent it may still invite people, and whoever gave its role may still give that role. A link that has lapsed works again if they regain those rights, and otherwise the person has to be invited again. An account that has been accepted stays, whoever leaves.

### Cutters
- Only the toolroom records thickness, whether that's a new cutter's, its minimum, or the metal that was ground away.
- Nobody can take a cutter that is out or waiting to be sharpened. Nor can they take one that's worn out or scrapped.
- A cutter at exactly its minimum thickness may be used for one last run. Only a thinner one is worn out.
- Nobody can take a cutter in someone else's name.
- Only the person who has a cutter, or the toolroom, can hand it in or put it back.
- A cutter that's waiting, whether it was handed in or called in, only gets back to the cabinet by being sharpened, which grinds off at least 0.001 mm.
- No grind, correction or edit wears a cutter out unless that person agreed to the thickness and the minimum that it leaves. That goes by the cutter as it is when the change is saved.
- Nobody can grind away all the metal that a cutter has, or more.
- Every thickness that the page writes can be typed back, in any language, and means the same.
- No two cutters have the same number.
- No cutter is newly given a number that differs from another's only by invisible characters.
- No number or type is newly saved with extra spaces, or with a format or control character.
- A cutter's minimum is never more than its starting thickness.
- A cutter that's out has to be handed in or put back before it's scrapped.
- A cutter is never deleted. Every change to it is logged, and the log is never rewritten.

### Jobs and runs
A **job** is one person's use of a cutter, from taking it to giving its count and note. A **run** is all the jobs that one sharpening ends. Until then, their gears are **on its edge**.

- Only a cutter that's out can be handed in or put back. Handing it in adds a last job, which may be of 0 gears. Putting it back still sharp adds one of at least 1, and is refused if it's below its minimum. Putting it back unused adds none.
- Only the toolroom calls a cutter in, and only one that's in the cabinet, has gears on its edge and isn't scrapped. That adds no job.
- Every recorded gear counts exactly once. A run's gears are the sum of its jobs, only change through them, and are never over 1,000,000.
- No job is lost, doubled, or moved to another run or operator, even by a late or repeated request, or by scrapping its cutter. Only its count ever changes. A past run is never made up or removed.
- Recording a job never raises a cutter's gears left or changes its thickness.

### Swaps
A **swap** is a hand-in and then a take, saved as one change and logged as those two.

- One swap records one job and takes one cutter at most, even if its request is late or repeated.
- A swap is refused whenever its hand-in would be, with the same message. One that's refused changes neither cutter.
- The new cutter is one of the same type that's Ready as the swap is saved: the one with the fewest gears on its edge, then the least metal above its minimum, and then the first in the cabinet's order by number. If none is Ready, the old one is still handed in.
- Only the person who has a cutter gets another by swapping it, so the toolroom can't swap for an operator. Its swap of someone else's is refused if it would take a cutter, and is otherwise just a hand-in.

### Estimates
- Remaining sharpenings are rounded down, so the estimate never counts on one that would take a cutter below its minimum.
- The edge that a cutter has now counts, so a sharp cutter with three sharpenings left has four runs in it. That edge is worth an average run less the gears on it, and never less than zero, whether the cutter is ready or out. It's worth nothing while the cutter waits to be sharpened.
- Jobs only enter the averages and the wear chart once they're sharpened, as one run and one dot. Damage marks the whole run.
- A cutter with fewer than three counted runs is estimated from all of its type's, including its own and those of scrapped cutters. Any other is estimated from its own alone. That holds on every screen and in every total, and after a correction too.
- If its type has no counted run, a cutter has no estimate, and the cabinet's total says that it's left out.
- Damage isn't wear. The metal is gone, so it comes off the thickness. But a sharpening that the toolroom marks as damage, or whose run cut no gears, isn't counted in the averages or the chart's verdict.
- A cutter below its minimum thickness contributes no future gears, and nor does a scrapped one.
- The cabinet's total is the sum of its cutters' estimates.

### Stock
- A type with no gears left and a cutter that isn't scrapped always shows None left, however long ago it was used. It sorts with those that have no weeks left.
- A type isn't Not in use while one of its cutters is out.
- A type that has no job, and whose cutters are all scrapped, is Not in use at once. A job of 0 gears is still a job.

### Wear
- It's only too soon to say when a type's counted runs can't be divided into two or more shorter ones and two or more longer ones.
- Every counted run is in exactly one group, with all the others of its length.

## Other rules that people will notice
- When a cutter is registered or edited, Unicode's format and control characters are dropped from its number and type, apart from white space. Then each stretch of white space inside them, including tabs and no-break spaces, is saved as one ordinary space. One space still differs from none, so H 1 and H1 are two cutters. The limits on their length apply to what was typed.
- Numbers and types are then matched without regard to case, or to spaces around them. A cutter takes the spelling that its type already has, so while a type has several cutters, an edit can't change only its capitals.
- Unicode's other invisible characters, such as variation selectors, are saved, but they don't make a number differ from another.
- A number that an earlier release saved with extra spaces or invisible characters is still taken, so no other cutter can be given it, with or without them.
- Thickness is in millimeters, to three decimal places. In a thickness or a grind, in every language, a single comma or point is the decimal mark, and there are no thousands separators. So 1,000 is one millimeter, and more than one mark is refused. The page writes them with a point. A count of gears goes by the browser's language.
- The gears in an average run are rounded down too.
- A Ready cutter with gears on its edge is also marked Part used, with how many. One whose jobs have all been corrected to 0 isn't, and can't be called in, but they stay listed and go into its next run.
- The page asks before a cutter is put back still sharp with its estimate's average run on its edge, or more, and gives both figures. Declining saves nothing, and leaves the form as it was typed. It doesn't ask if there's no estimate, or if the count would be refused.
- Enter in the form for a count only hands the cutter in.
- Swap for another is only shown to the person who has the cutter. The page then says which cutter to fetch, or that no other of that type is ready. The new cutter's card has an empty count and note, and a swap on the old cutter's own screen goes on to the new one's.
- A job that the toolroom ends for an operator is that operator's.
- Call in asks first, on every screen. The question names the cutter, gives the gears on its edge, and says that only a sharpening returns it. Declining saves nothing.
- The toolroom's screen lists the cutters that can be called in, most gears first and then by number, including any that's worn out. One that's called in goes to the back of the queue. If its edge has gained a job or its gears have changed since it was shown, even while the question is open, the toolroom is told, and has to press again.
- The holder's card, the toolroom's cards and a cutter's screen show the gears on its edge, and each job's operator, count and note. Past runs show their jobs too, and Gears cut includes every job.
- The advice on the cheapest runs says that it includes the gears already on the edge.
- A grind that leaves a cutter below its minimum is recorded, after the page has asked once more. So is a correction to a grind that takes it there.
- An edit asks in the same way if its starting or minimum thickness would take a cutter, even a scrapped one, from at or above its minimum to below it. Declining saves nothing, and leaves the form as it was typed. No other edit asks, so thicknesses that can't be saved are just refused.
- If such a change would leave other figures than the person agreed to, or they weren't asked, nothing is saved and the form stays as it was typed. The page says that the cutter has changed, and the next press asks. A change that turns out not to wear it out is just saved, and the thickness that's reported after a grind is the one that was saved.
- A cutter's screen says whose runs its estimate used, and how many. While they're its type's, it also says that the cutter goes by its own once it has three, and the cabinet marks its gears with ≈.
- From 390 pixels up, the cabinet shows Gears left and Take without scrolling sideways. Long numbers, types and names wrap, on every screen. Only one's own name in the top bar is cut short.
- A cutter with two sharpenings left, or fewer, is marked Low in the cabinet, unless it's worn out or scrapped.
- Runs are only compared within a type, in groups by length that have at least two runs each. There are three groups if that's possible, and otherwise two. If even two are impossible, any runs are shown as one group.
- Of the possible splits, the most even is taken: the one whose groups' numbers of runs have the smallest sum of squares. On a tie, it's the one with fewest runs in the shortest group, and then in the middle one.
- A group's cost is all its metal over all its gears. The longest group is compared with the cheapest other, or the shorter of two that tie. A difference of under 10%, to the nearest percent, counts as none. A half goes up, so exactly 9.5% counts. The chart's lines, the figures under it, the list of types and the operator's advice all follow the same groups.
- Each group's line is drawn over the dots, and is wider than a dot even if its runs are all one length. One that's off the chart's scale sits along the top, and the legend says so.
- A job may be corrected to 0, and stays listed. The toolroom can correct any job, grind or mark of damage, even a scrapped cutter's, and the thickness and the estimate follow. The log says whose job it was, and which.
- Each run that an earlier release saved is one job.
- A scrapped cutter keeps its number, its history still counts for its type, and it can be returned to service, in the place where it was.
- A type's pace is the gears of its jobs over the last twelve weeks, or since its first use if that's later, and needs two weeks of use. Each job counts when its count was first given, sharpened or not, so a cutter that's still out isn't use yet. The pace is rounded up to whole gears a week and the weeks are rounded down, so a type that's seldom used may be flagged early. A type that lasts under eight weeks at that pace is flagged to order.
- If a type's pace would be zero while one of its cutters is out, it has no pace. It then shows Too soon to say, unless it's None left.
