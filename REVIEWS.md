# Reviews

## 2027-01-08, at 34a00ea

Two small bugs, both in the page. I found no wrong trace, verdict, swab, chain, repeat or score.

### What I tried
All of it was on the built page, in Chromium.
- Nine whole nights of careless cooking, by mouse, finger and keys, covering all five nights. A model that I wrote from README.md checked every verdict, swab and repeat. Each chain ran in time order, and read the same in the report.
- The ticket's case 3, a chain of 48 photographs, and a night of 3,000 touches.
- On the real clock: a hidden tab, a case that opens during a drag, and hammering on Escape. 1:03 took 63.3 seconds.
- Best results with two tabs, a worse night after a better one, saved text that's cut short, and full storage.
- Sunday's kitchen at 17 window sizes, from 375 by 667 to 1920 by 1080.
- A repeat plays the same three notes as any failed swab.

### Bugs

**1. A mark on the chart can show the wrong case, or be hidden by the next one.**
- Input, on a phone: at 375 by 667, play a Sunday on which a repeat is followed by a new case in the same row, 12 seconds later. I left his hands unwashed, and kept sending every tool to the sink from 1:26 to 2:30. It happened on the second such night: case 1 was found again at 2:33, and case 2 opened at 2:45. In the report, tap the middle of the mark at 2:33.
  - Right: case 1. The ticket says that a repeat's mark "bears that case's number and shows that case".
  - Seen: case 2.
- Input, at 1280 by 800: start Training. Put an egg in the iron pan, stir it with the spoon, and bin it. At 0:46 mash an avocado on the oak board, and put bread in the copper pan. At 0:50 plate both for order 2. At 0:59 send all seven tools to the sink. At 1:03 the plate fails its swab. Close that case, and serve the plate at once.
  - Right: the Plates row has marks 1 and 2, and each can be read and shows its case.
  - Seen: only a 2. Mark 1 is under it, and a click on its middle shows case 2.
- On three careless nights at 375 by 667, the middles of 18, 14 and 10 marks in the Plates row belonged to another case. Every case can still be reached by its tab.

**2. After a stray click, Enter doesn't close a case.**
- Input: start Training. Put an egg in the iron pan, stir it with the spoon, and bin it. As the case opens at 1:03, click where the bread crate is, as a cook in a rush would. Wait two seconds, and press Enter.
- Right: the case closes. README.md says "Escape, Enter or Carry on closes a case", and this press began after the first second.
- Seen: it stays open, through three presses of Enter. A click on the case's own text has the same effect. Escape still closes it, and so does Enter if there was no click.

### For the owner to decide
These follow the ticket, so I don't count them as bugs.
- **Should a tool that was washed and soiled again be a repeat?** In Training, let case 1 find egg on the spoon, and wash the spoon. At 1:09 stir a tomato with it in the iron pan, which still has egg. At 1:15 she says "The spoon again. See case 1." That case blames the egg at 0:01, which was washed off. The pan that really caused the failure is in no chain, so the player loses 5 points and is given the wrong reason. SPEC.md says that every failed swab unrolls "the exact touches that caused it".
- **Should an open case show its number?** She says "See case 1", but no case is numbered until the report, and an earlier one can't be opened during the night.
- **Should an untouched plate be a repeat?** A plate that failed at 1:03 and again at 1:15 stopped the clock twice, with the very same chain.

## 2027-01-08, second review, at 7fd284c

Two more small bugs: a swab that comes with no warning, and case tabs that are out of sight. I found no wrong trace, chain or chart. The code hasn't changed since the first review, so its two bugs are still open.

### What I tried
All but the chef was on the built page, in Chromium.
- Eight whole nights of random cooking (four Sundays, two Saturdays and two Trainings), beside a model of my own. It checked the lamp, the sink's countdowns, "used" and "clean", and each stain, touch and wash on the chart. In 111 chains it checked every name and time, and who was blamed, with Sunday's answers. All agreed.
- Obeying the chef on 240 Trainings, at half a second to three seconds a move. No plate came back, no swab failed and no guest left.
- Which button is under each point of each station, at 12 sizes, with phones on their side and tablets. None covers another.
- Double clicks on Pause, Carry on and Play again, a press on a Serve that's disabled, and turning the phone during a drag.
- A request to close a case with no press, as a phone's Back button makes, and pausing just after the last guest.
- Storage that's blocked, Caps Lock, the number pad, other keyboard layouts, dark mode and high contrast. In high contrast, a crate's name is black on black while you hold its food.

### Bugs

**1. If she has nothing to eye, she can still swab, with no warning at all.**
- Input: start Training, and do nothing until 0:55. Then send the iron pan to the sink, and the other six tools after it, before 1:00. The pan is back just after 1:00. At 1:01 put an egg in it, and bin the egg.
- Right: a warning before the swab, or no swab until her next round. How to play says that she "swabs things at 3 seconds' notice", and README.md that she "eyes a tool or a started plate for three seconds, and then swabs it". Its one exception is for whisking away what she's eyeing, and she was eyeing nothing.
- Seen: from 1:00 to 1:03 she says "Don't mind me.", and nothing is marked. At 1:03 a case opens for raw egg on the iron pan, and it counts as a failed swab.
- It's rare, since everything must be out of her reach as a round starts.

**2. In a long report, the later cases' tabs are out of sight, even the selected one.**
- Input: play Saturday, filling every order and washing nothing. Two such nights gave 16 and 20 cases. In the report, click the chart's last mark. Then try to reach case 11 by its tab, with a mouse.
- Right: the tab of the case that's shown is in view, since the file itself has no number. Each tab can be reached with the mouse, as the rest of the game can.
- Seen, at 1280 by 800: the row ends at "Case 10,", and has no scroll bar or arrows. The last case's file is shown under tabs 1 to 10, with none selected. Clicking the last tab in sight, dragging the row and turning the wheel all leave the row where it is. The arrow keys and sideways scrolling do move it.
- The selected tab is out of sight at 1920 by 1080 too, and at 375 by 667, where the row ends at the third tab.
- The first review falls back on the tabs for a case whose mark is hidden. Past case 10, clicking can't do that.

### For the owner to decide
- **Should the keys be able to bin a finished plate?** In Training, make order 2 with the eggy spoon. The chef says to drag its plate to the bin. Pressing the plate's key and then K, which bins an unfinished plate, serves this one, and it comes back. README.md does say that the key serves it.
- **Is 375 by 667 the screen or the window?** The kitchen needs a window that's 610 high, and a phone's browser takes some of the screen for its bars. In a window of 375 by 553, you have to scroll down to choose Sunday, and the night then starts scrolled down, with the clock, the tally and Pause out of sight.
- **Should the keys go by position?** They go by letter, so with a Russian layout the J key did nothing, and with a French one the 1 key needed Shift.
