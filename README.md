# Who Touched the Spoon

A kitchen game in HTML and SVG. You rush out dinners while traces of nuts, fish and raw egg travel unseen from touch to touch. Halfway through the night an inspector starts swabbing. She pins up each failed swab and returned plate as the chain of touches that caused it, but if a tool fails again for the same traces with no wash in between, she just refers you to its earlier case. The night ends with a grade, and a chart of what every tool carried and when.

It's written in Stet, whose pages are experimental. It has been tried only in Chromium. The smallest window that the kitchen must fit without scrolling is 375 by 667.

    stet run --watch                 # serves the page, with Node 22.15 or later
    stet prove --thorough
    stet test --thorough --scripts   # some of the tests need Chromium

## How to play

Start with Training, where a lamp shows the traces and the chef gives advice. On a phone, the lamp marks them N, F and E, beside the drawing. On the other four nights you have to remember.

- **Cook.** Drag food to a board or a pan, bring a knife or the spoon to it if the ticket asks, drag it to its plate, and press Serve. You can also tap twice, or press the key that each station shows. With an empty hand, a finished plate's key serves it. P pauses.
- **Use both thumbs.** Taps that overlap count once each, in the order in which the fingers came down, so a tap waits for any earlier finger to lift. That goes for Serve, Pause and Sound too. Once a finger has dragged something off its station, the others do nothing, even those that came down first.
- **Wash.** Drag an empty tool to the sink, which takes five seconds for each, one at a time. Cooking removes no trace. Food or a plate that you doubt can go in the bin. A plate that's put in the bin or the sink is replaced at once, empty.
- **Mind the inspector.** She eyes a tool or a started plate for three seconds, and then swabs it. A tool may carry only the own trace of the food that's sitting on it, so a fresh fish on a fishy board passes. A plate may carry only what its ordered dish has by nature, whether or not that part is plated yet. Any other trace fails, even if the guest could eat it. If you whisk the thing away, she swabs something else, and doesn't say what. If she has nothing to eye as a round starts, she skips that round's swab, and her next round comes at its usual time.
- **Read the case.** If it has several chains, a button for each trace at its top brings that chain into view, in the report too.
- **A repeat opens nothing.** A failed swab of a tool, or of the apprentice's hands, is a repeat if an earlier case that night was a swab of the same thing and blamed exactly the same traces, and that thing hasn't been washed since. So a wash ends a case: the next failure opens a new one, and later repeats refer to that. Washing something else ends nothing, and an excused trace doesn't count. A plate is never a repeat. The clock runs on and you keep what you're holding, but it sounds and costs like any failed swab, and she says "The spoon again. See case 1." It takes no number. In the report, that case gains a line such as "Found again at 1:15 and 1:27.", and the chart has a mark with its number at each of those times.
- **The report's chart** has a numbered mark for each case and repeat, in its row and at its time, and a press on one shows its case. Marks that would touch are stacked, and their row grows taller.
- **The report's tabs,** one for each case, are set out in rows. If there are too many rows to show, they scroll, and choosing a tab brings the rows beside it into view. However you choose a case, its tab and the top of its file come into view.
- **The score** is the percentage of guests who were fed, rounded down, less 12 for each returned plate and 5 for each failed swab. It can't fall below 0, and the report says so when the deductions exceed the points. A starts at 90, B at 75, C at 55 and D at 35. A returned plate loses its guest.

The clock stops while a case is open or the tab is hidden. Escape, Enter, Space or Carry on closes a case, wherever you've clicked, but a press that began before the case had been open for a second does nothing, however long it's held. If you've tabbed to a trace's button and haven't clicked since, Enter and Space press that button instead. A mouse click on that button counts as any other click. The browser keeps your best result for each night from the moment that it ends, but not a night in progress.

## Sunday

Sunday is a Friday with an apprentice in the kitchen, and its first order is Bruschetta, no nuts. His hands start clean, and carry traces as a tool does.

- **His turn** is five idle seconds, three of warning, and then a deed. He raids the nuts, fish or egg crate, borrows an empty tool, tastes from a board or a pan with the spoon, or straightens a started plate. Nothing moves or changes but traces, and he can't use what's in the sink.
- **His first four turns** raid the nuts, borrow the knife, taste from the oak board and straighten the plate for order 1. He idles through one that's impossible when its warning is due. After those he picks a possible kind of deed at random, and then its target.
- **His warning** is about a place, so he tastes whatever food is there by then, and straightens whatever started plate that order has. A fresh plate foils him only if it's still empty when the warning ends. If the deed is impossible when the warning ends, he touches nothing. Holding a thing doesn't protect it. His line says which happened, until his next warning is due.
- **Wash him** when his hands read "used": drag or tap him to the sink, or press O, which sends him at once unless you're holding something else. O and then I does the same. He queues like a tool. He refuses if they're clean, and no other drag to or from him is allowed.
- **His turn stands still** while he's at the sink, queuing or washing, and for the three seconds before each swab is due, even one that she skips. A warning stays up meanwhile. Within one instant the sink comes first, then he, then the inspector, then guests leaving.
- **The inspector** starts with his hands, unless he's at the sink, and any trace on them fails. That case is headed "Where have those hands been?" Sunday's other cases answer their heading, with whoever made the first chain's last link onto the thing that it names. A case's plates are numbered in the order in which they were set out, which is when the order came or the plate was replaced. The heading stays "Who touched the plate?" even then, and its answer is about the plate that was examined.
- **The chart** has a row for his hands, and a mark of its own for his touches.

## Limits

- A case shows its number only in the report, and a plate is never a repeat.
- A finished plate's key serves it. To bin it by keyboard, Tab to it, and press Enter and then K.
- On the chart, a numbered mark can hide a small symbol.
- After a click on the pause dialog's text, Enter and Space don't resume, though Escape does.
- In a window of 390 by 844, the counter cuts off the end of the apprentice's longest warning.
- Keys go by letter, and not by their place on the keyboard.
- 375 by 667 means the window, and not the screen, some of which a phone's browser takes for its bars.

## The rules, and how they're kept

Every touch and wash goes in one ledger, and nothing else stores what a thing carries.

The proofs are about the game behind the page, and say nothing of a call that panics. **What the page shows is only tested,** and so is that it passes on your drags and taps in order, keeps time, and stops the clock when it should. So are when orders come and the night ends, the chart, the lamp, and any advice of the chef's that isn't named below. The sounds are played in a test, but nobody has listened to them.

**A trace moves only through a recorded contact, and washing clears only the washed object.**
- Proved of the ledger: what a thing carries is exactly what follows from the recorded touches and washes. Only nuts, fish and egg bring a trace, each its own. A touch gives both sides all that either had, a wash leaves that tool or the apprentice's hands clean, and neither changes anything else.
- Proved of a move: it's the one that the drag asked for, and records its own touches and no others. It removes no trace, and gives none to anything that isn't at one end of the drag. A refused drag changes nothing.
- Proved of the sink: any empty tool can be sent there, and is out of use until it's done. The apprentice can be sent exactly when the game counts his hands as used and he isn't there already, and takes part in no other drag. All are washed in turn, for five seconds each. Whatever the game counts as clean carries nothing.
- Proved of waiting: while you do nothing, the ledger gains only washes and the apprentice's deeds.
- Proved of his deeds: each records its own touches, in order and in his name, and no others. It moves and changes no food or plate, removes no trace, and gives none to a tool in the sink. A raid takes a new piece.
- Proved of food and plates: each has an id of its own, which is never used again. Food keeps its id when it's moved or cut, new food has only its own trace, and a plate is clean until something is put on it.
- Only tested: that a thing counts as used exactly when it's been touched since its last wash, which other drags are allowed, what each tool turns food into, and how long frying takes. Whole nights of random cooking are also compared with a plain model.

**A plate is refused exactly when it carries something its ticket forbids.**
- Proved: a plate takes only the parts that were ordered, and can be served exactly when it has them all. It's then returned if it carries a forbidden trace, and enjoyed otherwise. A returned plate opens one case, about that plate and its ticket's allergies.
- Proved: each waiting guest has a ticket on one of the rail's hooks, and their order never changes. A guest who isn't served walks out just when they've waited as long as that night allows.
- Only tested: that a ticket shows all of its allergies, on a phone too, and that Serve sends that ticket's plate.
- Checked as each order is made: no guest is allergic to their own dish.

**Every chain the inspector shows is real and runs in time order.**
- Proved: a case's chain starts at a food that has the trace by nature, and ends at the thing that was examined. Each link is a recorded touch with who made it and when, comes after the one before, and starts where that one ended, with no wash of that thing in between. Each brought the trace to something that didn't have it, and none is later than the case.
- Proved: a case has one chain for each trace that failed the swab or sent the plate back, and for no other. It always has at least one, and no chain is empty.
- Proved: nothing later in the night changes an old entry, case, repeat, swab or verdict, so all this still holds in the report.
- Only tested: that the page draws and words those chains as they are, and that each trace's button leads to its chain. One test plays a whole careless night, and reads back every ticket and case, and then the report's cases. Sunday's headings and answers are only tested too.

**Within a case, two foods or plates have the same name only if they're the same one.** Several of one ingredient are "first tomato", "second tomato" and so on, in the order in which they left the crate, counting only those in that case. Figures take over at "21st".
- Proved: no two foods or plates in a case's chains get the same name, however many there are.
- Only tested: the order of the numbers, that a lone one has none, and that every caption and sentence uses those names.

**A swab fails exactly when it finds a trace that isn't excused.** A plate is excused what its ordered dish has by nature, and a tool what the food that's on it has by nature. The apprentice's hands are excused nothing.
- Proved: all of that. No plate is blamed for what its guest ordered, and none passes that its guest would refuse. A failed swab blames the traces that weren't excused and no others, and opens one case unless it's a repeat.
- Proved: from halfway, and every twelve seconds, she eyes a tool or an apprentice that isn't at the sink, or a plate that's been started, if there is one. Three seconds later she swabs it, or something else if it has gone and anything is left. She starts with his hands if she can reach them.
- Proved: she swabs only three seconds after she began to eye something, so a round in which she eyes nothing has no swab.
- Proved: she goes on eyeing that thing until the swab, unless it's out of her reach. If it would fail, Training's chef says to wash, bin or serve it. The chef never says to serve a plate that would come back.
- Only tested: that she starts with the spoon on the other nights and gets around to everything, and that her words, her mark and its countdown show what she's eyeing.

**A repeat opens no case. It costs 5 points like any failed swab, and the case files give each failed swab's time exactly once, as a finding or as found again.** A plate is never a repeat, so its chain can be shown twice.
- Proved: every failed swab is filed under a case whose chains are the exact touches that caused that swab. The case has a chain for just the traces that the swab blamed, and each is still real at the time of the swab.
- Proved: a failed swab is a repeat exactly when it's of a tool or his hands, and an earlier case swabbed the same thing and blamed the same traces, with no wash of it in between. It's then filed under that case, with its own time, and adds no case. No case of a night is a repeat of an earlier one.
- Proved: each failed swab is filed exactly once, with its time, and no other swab is filed.
- Only tested: that the report prints those times, in order, and marks them on the chart. The same goes for the clock running on, your keeping what you hold, and her words. The plain model files whole nights of swabs too.
- Only tested: that the same moves give the same orders, swabs, verdicts and score as before there were repeats or skipped swabs, on twenty nights of random cooking.
- Only checked by hand: that a repeat sounds like any failed swab.

**The apprentice touches only what his warning said, after three full seconds of it, and never less than three seconds before a swab.**
- Proved: he touches something only as a warning runs out, and then just its target, with the spoon and the food for a taste. A warning starts with three seconds, keeps its deed, and never runs faster than the clock. Any later swab is at least three seconds after that touch.
- Proved: a turn takes eight seconds, and stands still just while he's at the sink or a swab is near. He does what he warned of exactly when the game finds it possible, after the sink and before the inspector.
- Only tested: which deeds are possible, whether he picks one and which, and that his line, his mark and its countdown follow his warning. The plain model plays whole Sundays too. His mark is square and solid, with a hand and a number, and hers is dashed, with her face.

**Adding Sunday changed neither the other four nights nor any saved result.**
- Proved: those nights have no apprentice to drag or swab, and he never takes a turn.
- Only tested: that twelve nights of random cooking give the same orders, verdicts, swabs and cases as before, apart from repeats, and that playing Sunday keeps your other results.

**No press closes a case unless it began after the case's first second.**
- Only tested, with Escape, Enter, Space, the mouse and a finger, each begun before, during and after that second. That Enter and Space work wherever you've clicked is only tested too, with random clicks and taps at every case of a careless night.

**No numbered mark on the chart covers another.**
- Proved: stacking keeps each mark that it's given, at its own time, and two that are closer than a mark's width never share a tier, however many there are.
- Only tested: that the page works out that width rightly and draws the marks there, whole, and that each shows its case. That's on a careless Saturday, at three sizes.

**Clicks alone reach every case's tab, and a chosen case's tab is wholly in view, with the top of its file.**
- Only tested, on that same Saturday, by mark, tab and key, with the page scrolled to different places.

**The grade.**
- Proved: each guest who has left and each failed swab is counted once, repeats included. The score and its letter are as given under How to play, so a returned plate rules out an A, and feeding nobody earns an F. Once a night is over, no verdict or swab is added.
- Only tested: that a finished night has been counted toward the best result. That's checked after every event of the page's tests. The report's sum, and its note about 0, are only tested too.

## The code

It's all in site/src. rules/ has the game and its claims, with no vars or views, and ledger.stet and trail.stet are the place to start. effects.stet says what each move and deed must do, and is kept apart from the code that it checks. state/ has the page's vars, views/ its screens, and art/ its drawings.

The page uses Stet's look, icons, dialog, tabs, tooltips and shortcuts. It leaves three parts that might have fitted:
- extra/sortable puts rows in order, but a drag here uses one thing on another.
- Toasts would pile up over places where food is dropped, so remarks have a line of their own.
- extra/data_table is for rows to sort and filter, and the score is a sum of three lines.
