# Notes

A **job** is one person's use of a cutter, from taking it to giving its count and note. A **run** is all the jobs that one sharpening ends, and until then their gears are **on its edge**. A run is **counted** if it cut gears and isn't marked as damage, and the page calls that an ordinary run. A **swap** is a hand-in and then a take.

## Rules that always hold
### Who may do what
- Nobody sees anything until they've been invited and have signed in. They then see every cutter, its history and the charts, but only the toolroom sees email addresses.
- An **operator** takes cutters in their own name, and hands in, swaps or puts back only the ones that they hold. They can correct their own job's count until the cutter is sharpened, whoever has it.
- The **toolroom** can do that too. It alone records thickness, whether that's a new cutter's, its minimum or the metal that was ground away. It also registers, calls in and scraps cutters, hands one in or puts it back for someone else, corrects any job, grind or mark of damage at any time, and invites or disables operators.
- The **toolroom lead** can do all of that, and gives people their roles. Whoever runs the app is the first lead.
- An invitation's link only works while whoever last sent it may still invite people, and whoever gave its role may still give that role. A link that has lapsed works again if they regain those rights, and otherwise the person has to be invited again. An account that has been accepted stays, whoever leaves.

### Cutters
- Nobody can take a cutter that is out, waiting to be sharpened, worn out or scrapped. It's only worn out below its minimum, so one at exactly its minimum may be used for a last run.
- A cutter that's waiting, whether it was handed in or called in, only gets back to the cabinet by being sharpened. That grinds off at least 0.001 mm, and never all the metal that it has.
- A cutter's minimum is never more than its starting thickness.
- No grind, correction or edit wears a cutter out, even a scrapped one, unless that person agreed to the thickness and the minimum that it leaves. That goes by the cutter as it is when the change is saved.
- Every thickness that the page writes can be typed back, in any language, and means the same.
- No two cutters have the same number, and none is newly given one that differs from another's only by extra spaces or invisible characters. That includes a number that an earlier release saved with them. So if two old twins both have them, neither can be given the plain number until the other has been renumbered.
- No number or type is newly saved with extra spaces, or with a format or control character.
- A cutter that's out has to be handed in or put back before it's scrapped.
- A cutter is never deleted. Every change to it is logged, and the log is never rewritten.

### Jobs and runs
- Only a cutter that's out can be handed in or put back. Handing it in adds a last job, which may be of 0 gears. Putting it back still sharp adds one of at least 1, and is refused if it's below its minimum. Putting it back unused adds none.
- A cutter is only called in if it's in the cabinet, has gears on its edge and isn't scrapped. That adds no job.
- Every recorded gear counts exactly once. A run's gears are the sum of its jobs, only change through them, and are never over 1,000,000.
- No job is lost, doubled, or moved to another run or operator, even by a late or repeated request, or by scrapping its cutter. Only its count ever changes. A past run is never made up or removed.
- Recording a job never raises a cutter's gears left or changes its thickness.

### Swaps
- A swap is saved as one change, and logged as a hand-in and a take. It records one job and takes one cutter at most, even if its request is late or repeated.
- A swap is refused whenever its hand-in would be, with the same message. One that's refused changes neither cutter.
- The new cutter is one of the same type that's Ready as the swap is saved: the one with the fewest gears on its edge, then the least metal above its minimum, and then the first in the cabinet's order by number. If none is Ready, the old one is still handed in.
- Only the person who has a cutter gets another by swapping it. The toolroom's swap of someone else's is refused if it would take a cutter, and is otherwise just a hand-in.

### Estimates
- Remaining sharpenings are rounded down, so the estimate never counts on one that would take a cutter below its minimum.
- The edge that a cutter has now is worth an average run less the gears on it, and never less than zero, whether the cutter is ready or out. It's worth nothing while the cutter waits to be sharpened.
- Only counted runs enter the averages or the wear chart's verdict, though every grind comes off the thickness. Jobs only enter the averages and the chart once they're sharpened, as one run and one dot, and damage marks the whole run.
- A cutter with fewer than three counted runs is estimated from all of its type's, including its own and those of scrapped cutters. Any other is estimated from its own alone. That holds on every screen and in every total, and after a correction too.
- A cutter that's worn out or scrapped contributes no future gears. Any other has no estimate if its type has no counted run.
- The cabinet's total is the sum of its cutters' estimates, and says how many it leaves out for having none.

### Stock
- A type with no gears left and a cutter that isn't scrapped always shows None left, however long ago it was used. It sorts with those that have no weeks left.
- A type isn't Not in use while one of its cutters is out. If its pace would be zero, it has none, and shows Too soon to say unless it's None left.
- A type that has no job, and whose cutters are all scrapped, is Not in use at once. A job of 0 gears is still a job.

### Wear
- It's only too soon to say when a type's counted runs can't be divided into two or more shorter ones and two or more longer ones.
- Every counted run is in exactly one group, with all the others of its length.

## Other rules that people will notice
### Typing
- A number or a type is tidied when its cutter is registered or edited. Unicode's format and control characters are dropped, apart from white space. Then the white space around it goes, and each stretch inside it becomes one ordinary space, so H 1 and H1 are two cutters. Other invisible characters, such as variation selectors, are saved. The limits on length apply to what was typed.
- Numbers and types are matched without regard to case. A cutter takes the spelling that its type already has, so while a type has several cutters, an edit can't change only its capitals.
- Thickness is in millimeters, to three decimal places. In a thickness or a grind, a single comma or point is the decimal mark in every language, so 1,000 is one millimeter, and more than one mark is refused. The page writes them with a point. A count of gears goes by the browser's language.

### Questions
Declining any of these saves nothing, and leaves the form as it was typed.

- The page asks before a grind leaves a cutter below its minimum, and before a correction or an edit takes it there from at or above it. Thicknesses that can't be saved are refused without a question. If the change would wear the cutter out with figures that weren't agreed to, nothing is saved, the form stays as it was typed, the page says that the cutter has changed, and the next press asks. A change that turns out not to wear it out is just saved, and a grind reports the thickness that was saved.
- The page asks before a cutter is put back still sharp with its estimate's average run on its edge, or more, and gives both figures. It doesn't ask if there's no estimate, or if the count would be refused.
- Call in asks on every screen. The question names the cutter, gives the gears on its edge, and says that only a sharpening returns it. If the edge has gained a job or its gears have changed since it was shown, even while the question is open, the toolroom is told, and has to press again.

### Working with cutters
- A Ready cutter with gears on its edge is also marked Part used, with how many. A job that's corrected to 0 stays listed and goes into its run, but doesn't make a cutter Part used.
- Swap for another is only shown to the person who has the cutter, and Enter in that form only hands it in. After a swap, the page says which cutter to fetch, or that no other of that type is ready. The new cutter's card has an empty count and note, and a swap on the old cutter's own screen goes on to the new one's.
- A job that the toolroom ends for an operator is that operator's.
- The toolroom's screen lists the cutters that can be called in, most gears first and then by number, including any that's worn out. One that's called in goes to the back of the queue.
- The holder's card, the toolroom's cards and a cutter's screen show the gears on its edge, and each job's operator, count and note. Past runs show their jobs too, and Gears cut includes every job.
- The thickness and the estimate follow a correction, even to a scrapped cutter. If it's to a job, the log says whose job it was, and which.
- A scrapped cutter keeps its number, and can be returned to service in the place where it was.

### Figures and charts
- A cutter's screen says whose runs its estimate used, and how many. While they're its type's, it also says that the cutter goes by its own once it has three.
- A cutter with two sharpenings left, or fewer, is marked Low in the cabinet, unless it's worn out or scrapped.
- From 390 pixels up, the cabinet shows Gears left and Take without scrolling sideways. Long numbers, types and names wrap, on every screen. Only one's own name in the top bar is cut short.
- A type's pace is the gears of its jobs over the last twelve weeks, or since its first use if that's later, and needs two weeks of use. Each job counts when its count was first given, sharpened or not, so a cutter that's still out isn't use yet. The pace is rounded up to whole gears a week and the weeks are rounded down, so a type that's seldom used may be flagged early. A type that lasts under eight weeks at that pace is flagged to order.
- Runs are only compared within a type, in groups by length that have at least two runs each. There are three groups if that's possible, and otherwise two. If even two are impossible, any runs are shown as one group.
- Of the possible splits, the most even is taken: the one whose groups' numbers of runs have the smallest sum of squares. On a tie, it's the one with fewest runs in the shortest group, and then in the middle one.
- A group's cost is all its metal over all its gears. The longest group is compared with the cheapest other, or the shorter of two that tie. A difference of under 10%, to the nearest percent, counts as none. A half goes up, so exactly 9.5% counts.
- The chart's lines, the figures under it, the list of types and the operator's advice all follow the same groups. The advice on the cheapest runs says that it includes the gears already on the edge.
- Each group's line is drawn over the dots, and is wider than a dot even if its runs are all one length. One that's off the chart's scale sits along the top, and the legend says so.
