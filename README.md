# Who Touched the Spoon

A kitchen game in HTML and SVG. You rush out dinners while traces of nuts, fish and raw egg travel unseen from touch to touch. Halfway through the night an inspector starts swabbing. She pins up each failed swab and returned plate as the chain of touches that caused it. The night ends with a grade, and a chart of what every tool carried and when.

It's written in Stet, whose pages are experimental. It has been tried only in Chromium.

    stet run --watch                 # serves the page, with Node 22.15 or later
    stet prove --thorough
    stet test --thorough --scripts   # some of the tests need Chromium

## How to play

Start with Training, where a lamp shows the traces and the chef gives advice. On the other three nights you have to remember.

- **Cook.** Drag food to a board or a pan, bring a knife or the spoon to it if the ticket asks, drag it to its plate, and press Serve. You can also tap twice, or press the key that each station shows. With an empty hand, a finished plate's key serves it. P pauses.
- **Wash.** Drag an empty tool to the sink, which takes five seconds for each, one at a time. Cooking removes no trace. Food or a plate that you doubt can go in the bin.
- **Mind the inspector.** She eyes a tool or a started plate for three seconds, and then swabs it. Any trace fails, unless it's the own trace of the food that's sitting there. If you whisk the thing away, she swabs something else.
- **The score** is the percentage of guests who were fed, less 12 for each returned plate and 5 for each failed swab. A starts at 90, B at 75, C at 55 and D at 35. A returned plate loses its guest.

The clock stops while a case is open or the tab is hidden. The browser keeps your best result for each night, but not a night in progress.

## The rules, and how they're kept

Every touch and wash goes in one ledger, and nothing else stores what a thing carries.

**A trace moves only through a recorded contact, and washing clears only the washed object.**
- Proved: what a thing carries is exactly what follows from the recorded touches and washes. A touch gives both sides all that either had, a wash leaves its tool clean, and neither changes anything else. No move by the cook removes a trace, and as time passes only the tool at the front of the sink can lose one.
- Only tested: that each move records the right touches, that the sink finishes on time, and which foods bring which traces. Whole nights of random cooking are compared with a plain model.

**A plate is refused exactly when it carries something its ticket forbids.**
- Proved: a served plate is returned if it carries a forbidden trace, and is enjoyed otherwise. A returned plate opens one case, about that plate and its ticket's allergies.
- Only tested: that a plate takes only the food that was ordered, and what makes a dish complete. A wrong or unfinished dish can't be served at all.

**Every chain the inspector shows is real and runs in time order.**
- Proved: a case's chain starts at a food that has the trace by nature, and ends at the thing that was examined. Each link is a recorded touch with its true time, comes after the one before, and starts where that one ended, with no wash of that thing in between. A case has a chain for each banned trace that was there, and for no other.
- Only tested: that the page draws and words those chains as they are.

It's also proved that a swab opens a case only if the thing carries a trace that the case bans, that a tally with a returned plate never earns an A, and that one with nobody fed earns an F. What a swab excuses, the inspector's schedule, the tally, the exact score, the chart, the chef's advice and the controls are only tested. The sounds are played in a test, but nobody has listened to them.

## The code

It's all in site/src. rules/ has the game and its claims, with no vars or views, and ledger.stet and trail.stet are the place to start. state/ has the page's vars, views/ its screens, and art/ its drawings.

The page uses Stet's look, icons, dialog, tabs, tooltips and shortcuts. It leaves three parts that might have fitted:
- extra/sortable puts rows in order, but a drag here uses one thing on another.
- Toasts would pile up over places where food is dropped, so remarks have a line of their own.
- extra/data_table is for rows to sort and filter, and the score is a sum of three lines.
