# Who Touched the Spoon

This is a kitchen game about how allergens spread, and it runs in a web page. You rush out dinners while traces of nuts, fish and raw egg travel unseen from touch to touch. When a plate comes back or the inspector's swab fails, she shows you the chain of touches that caused it. The night ends with a grade.

## Running it

The game is written in Stet, and needs Node 22.15 or later. Run this, and open the address that it prints:

    stet run --watch

Press Training, and play these moves before the clock reaches 1:00. You can pause to read them.

1. The first order is Scramble on toast. Drag the egg to the iron pan, and then drag the spoon to that pan. The lamp now shows raw egg on the spoon.
2. Drag the bread to the copper pan. After three seconds, drag the food from both pans to the plate, and press Serve.
3. The next order is Avocado toast, with no raw egg. The chef will tell you to wash the spoon, but don't. Drag the avocado to the oak board, and then drag the spoon to that board.
4. Make toast in the copper pan again, drag both parts to the plate, and press Serve.

The plate comes back, and a case opens, headed "Who touched the spoon?" Its photographs lead from the egg to the spoon, the avocado and the plate.

## The rules

There are five nights. In Training, the chef gives advice and a lamp shows the traces, which it marks N, F and E beside the drawing on a phone. On the other four nights you have to remember them.

### Traces

- Nuts, fish and egg each have their own trace by nature, and no other food has any. Tools and plates start clean.
- A trace moves only through a recorded touch, which gives both sides all that either had. Cooking removes no trace.
- To wash a tool, drag it to the sink while it's empty. The sink washes one thing at a time, for five seconds each, and a thing is out of use until it's done. A wash clears only the thing that's washed.
- A tool reads "used" if it has been touched since its last wash, and otherwise "clean".
- Food or a plate that you doubt can go in the bin. A plate that's put in the bin or the sink is replaced at once by an empty one.

### Cooking and serving

- Drag food to a board or a pan, bring a knife or the spoon to it if the ticket asks, and drag it to its plate. A refused drag changes nothing.
- A plate takes only the parts that were ordered, and can be served once it has them all. It's returned exactly when it carries a trace that its ticket forbids, and that loses the guest.
- A ticket shows all of its guest's allergies, and no guest is allergic to their own dish. An order never changes, and its guest walks out after waiting as long as that night allows.

### The controls

- In place of a drag, you can tap twice, or press the key that each station shows. With an empty hand, a finished plate's key serves it.
- Taps that overlap count once each, in the order in which the fingers came down, so a tap waits for any earlier finger to lift. That goes for Serve, Pause and Sound too. Once a finger has dragged something off its station, the others do nothing, even those that came down first.
- P or Pause pauses the night. The clock also stops while a case is open or the tab is hidden.

### The inspector

- She arrives halfway through the night, and starts a round then and every twelve seconds afterward. In a round she eyes one thing for three seconds, under a dashed mark with her face, and then swabs it.
- She can eye a started plate, or a tool that isn't in the sink. She starts with the spoon, and in time gets around to everything.
- If you whisk the thing away, she swabs something else if anything is left, and doesn't say what. If she has nothing to eye as a round starts, she skips that swab, and her next round comes at its usual time.
- A swab fails exactly when it finds a trace that isn't excused, even if the guest could eat it. A tool is excused what the food on it has by nature, so a fresh fish on a fishy board passes. A plate is excused what its ordered dish has by nature, whether or not that part is plated yet.

### Cases

- Each returned plate and each failed swab opens a case, unless it's a repeat. The case has one chain for each trace that was to blame.
- Every chain is real and runs in time order. It starts at a food that has the trace by nature, and ends at the thing that was examined. Each link is a recorded touch that brought the trace to something that didn't have it, and starts where the last link ended, with no wash of that thing in between.
- If a case has several chains, a button for each trace at its top brings that chain into view, in the report too.
- Within a case, two foods or plates have the same name only if they're the same one. Several of one ingredient are "first tomato", "second tomato" and so on, in the order in which they left the crate, counting only those in that case. Plates are numbered as they were set out, which is when the order came or the plate was replaced. Figures take over at "21st".
- Escape, Enter, Space or Carry on closes a case, wherever you've clicked. A press that began before the case had been open for a second does nothing, however long it's held. If you've tabbed to a trace's button and haven't clicked since, Enter and Space press that button instead. A mouse click on that button counts as any other click.

### Repeats

- A failed swab of a tool, or of the apprentice's hands, is a repeat if an earlier case that night was a swab of the same thing and blamed exactly the same traces, and that thing hasn't been washed since. So a wash ends a case: the next failure opens a new one, and later repeats refer to that. Washing something else ends nothing, and an excused trace doesn't count. A plate is never a repeat, so its chain can be shown twice.
- A repeat opens nothing and takes no number. The clock runs on and you keep what you're holding, but it sounds and costs like any failed swab, and she says "The spoon again. See case 1." In the report, that case gains a line such as "Found again at 1:15 and 1:27."

### Sunday's apprentice

Sunday is a Friday with an apprentice in the kitchen, and its first order is Bruschetta, no nuts. His hands start clean, and carry traces as a tool does.

- His turn is five idle seconds, three of warning, and then a deed. He raids the nuts, fish or egg crate for a new piece, borrows an empty tool, tastes from a board or a pan with the spoon, or straightens a started plate. Nothing moves or changes but traces, and he can't use what's in the sink.
- His first four turns raid the nuts, borrow the knife, taste from the oak board and straighten the plate for order 1. He idles through one that's impossible when its warning is due. After those he picks a possible kind of deed at random, and then its target.
- His warning is a solid, square mark with a hand and a number. It's about a place, so he tastes whatever food is there by then, and straightens whatever started plate that order has. Holding a thing doesn't protect it. If the deed is impossible when the warning ends, as when a fresh plate is still empty, he touches nothing. His line says which happened, until his next warning is due.
- To wash him, drag or tap him to the sink, or press O, which sends him at once unless you're holding something else. O and then I does the same. He queues like a tool, but refuses unless his hands read "used". No other drag to or from him is allowed.
- His turn stands still while he's at the sink, queuing or washing, and for the three seconds before each swab is due, even one that she skips. A warning stays up meanwhile. Within one instant the sink comes first, then he, then the inspector, then guests leaving.
- The inspector can swab his hands unless he's at the sink, and on Sunday she starts with them. No trace on them is excused, and that case is headed "Where have those hands been?"
- Sunday's other cases answer their heading, with whoever made the first chain's last link onto the thing that it names. "Who touched the plate?" stays the heading when a case has several plates, and its answer is about the one that was examined.

### The report

- The score is the percentage of guests who were fed, rounded down, less 12 for each returned plate and 5 for each failed swab. It can't fall below 0, and the report says so when the deductions exceed the points. A starts at 90, B at 75, C at 55 and D at 35.
- The chart shows what every tool carried and when. On Sunday it has a row for the apprentice's hands, and a symbol of its own for his touches.
- Each case and each repeat has a mark on the chart, in its row and at its time. The mark bears the case's number, and a press on it shows that case. Marks that would touch are stacked, and their row grows taller.
- Each case has a tab, and the tabs are set out in rows. If there are too many rows to show, they scroll, and choosing a tab brings the rows beside it into view, so clicks alone reach them all. However you choose a case, its tab and the top of its file come into view.
- The browser keeps your best result for each night from the moment that the night ends. It doesn't keep a night in progress.

## Limits

- Stet's pages are experimental, and the game has been tried only in Chromium.
- The smallest window that the kitchen must fit without scrolling is 375 by 667. That means the window and not the screen, some of which a phone's browser takes for its bars.
- In a window of 390 by 844, the counter cuts off the end of the apprentice's longest warning.
- A case shows its number only in the report.
- On the chart, a numbered mark can hide a small symbol.
- After a click on the pause dialog's text, Enter and Space don't resume, though Escape does.
- To bin a finished plate by keyboard, you have to Tab to it, and press Enter and then K.
- Keys go by letter, and not by their place on the keyboard.

## What's proved, and what's only tested

These commands check the game. Some of the tests need Chromium, and they take about a quarter of an hour in all.

    stet prove --thorough
    stet test --thorough --scripts

The proofs are about the game behind the page, and say nothing of a call that panics. **All that the page shows or plays is only tested,** and so are the controls, closing a case, the stopping of the clock and the keeping of your best result. Nobody has listened to the sounds.

**Traces.** It's proved that what a thing carries is exactly what follows from the recorded touches and washes. A move or a deed records its own touches and no others, and removes no trace. A move gives no trace to anything that isn't at one end of the drag, and waiting records only washes and deeds. Food keeps its identity when it's moved or cut, new food has only its own trace, and a plate is clean until something is put on it. The sink's rules are proved, and so is that whatever counts as clean carries nothing. That a thing counts as used just when it should is only tested.

**Cooking and serving.** It's proved that a move is the one that the drag asked for, and that a refused one changes nothing. The rules for what a plate takes, when it can be served and when it's returned are proved. So is that each waiting guest has a ticket with an unchanging order, and walks out just on time. That no guest is allergic to their own dish is checked as each order is made. Which drags are allowed, apart from washing, is only tested. So are what each tool turns food into, how long frying takes, and when orders come and the night ends.

**The inspector.** Her rounds, what she can reach and which swabs fail are proved, and so is that she starts with the apprentice's hands. She's proved to swab only three seconds after she began to eye something, never to blame a plate for what its guest ordered, and never to pass one that its guest would refuse. That she starts with the spoon and gets around to everything is only tested.

**Cases.** It's proved that a case opens just when it should, with just the chains that it should have, that each is real and in time order, and that none is empty or has a touch later than the case. Nothing later in the night changes a touch, a case, a repeat, a swab or a verdict, so all this still holds in the report. It's proved that no two foods or plates in a case share a name. The order of their numbers, and a case's heading, answer and other words, are only tested.

**Repeats.** Which swabs are repeats is proved. So is that each failed swab is filed exactly once, with its time, under a case whose chains are the exact touches that caused it, and that no other swab is filed.

**The apprentice.** It's proved that he's there only on Sunday, and that his turn runs and stands still as the rules say. The rule for washing him is proved, given that the game counts his hands as used. He touches only what his warning named, after three full seconds of it, and never less than three seconds before a swab. He does the deed exactly when the game finds it possible. Which deeds are possible, and which he picks, are only tested.

**The chef.** It's proved that the chef says to wash, bin or serve whatever the inspector is eyeing if it would fail, and never says to serve a plate that would come back. The rest of the advice is only tested.

**The report.** The score and its letter are proved, with each guest who has left and each failed swab counted once, and no verdict or swab added once the night is over. So a returned plate rules out an A, and feeding nobody earns an F. It's proved that stacking keeps each mark at its own time, and that two which are closer than a mark's width never share a tier. Working out that width, and the rest of the chart, are only tested.

Besides the tests of single rules, whole nights of random cooking are compared with a plain model, and twenty more are pinned by their results. On the page, careless cooks play whole Saturdays, and the tests read back every ticket and case and press every mark.

## The code

It's all in site/src. rules/ has the game and its claims, and no vars or views. Start with ledger.stet, which records every touch and wash, and is the only place that knows what a thing carries. trail.stet follows a chain through it, filing.stet keeps the cases and their repeats, and service.stet runs a night. The spec functions, such as those in effects.stet, say what the code must do, and are kept apart from the code that they check.

state/ has the page's vars, views/ has its screens, and art/ has its drawings. The page's tests are at the top of site/src, in a file for each subject. player.tests has the steps that they share, and says which time limit a slow test needs.

The page uses Stet's look, icons, dialog, tabs, tooltips and shortcuts. It leaves three parts that might have fitted:
- extra/sortable puts rows in order, but a drag here uses one thing on another.
- Toasts would pile up over places where food is dropped, so remarks have a line of their own.
- extra/data_table is for rows to sort and filter, and the score is a sum of three lines.
