# Reviews

## 2027-01-08, at 34a00ea

Two small bugs, both in the page. I found no wrong trace, verdict, swab, chain, repeat or score.

### What I tried
All of it was on the built page, in Chromium.
- Nine whole nights of careless cooking, by mouse, finger and keys, covering all five nights. A model that I wrote from README.md checked every verdict, swab and repeat. Each chain ran in time order, and read the same in the report.
- The ticket's case 3, a chain of 48 photographs, and a night of 3,000 touches.
- On the real clock: a hidden tab, a case that opens during a drag, and hammering on Escape. 1:03 took 63.3 seconds.
- Best results with two tabs, a worse night after a better one, saved text that's cut short, and full storage.
- Sunday's kitchen at 17 window sizes, from 375 by 667 to 1920 by 1080.
- A repeat plays the same three notes as any failed swab.

### Bugs

**1. A mark on the chart can show the wrong case, or be hidden by the next one.**
- Input, on a phone: at 375 by 667, play a Sunday on which a repeat is followed by a new case in the same row, 12 seconds later. I left his hands unwashed, and kept sending every tool to the sink from 1:26 to 2:30. It happened on the second such night: case 1 was found again at 2:33, and case 2 opened at 2:45. In the report, tap the middle of the mark at 2:33.
  - Right: case 1. The ticket says that a repeat's mark "bears that case's number and shows that case".
  - Seen: case 2.
- Input, at 1280 by 800: start Training. Put an egg in the iron pan, stir it with the spoon, and bin it. At 0:46 mash an avocado on the oak board, and put bread in the copper pan. At 0:50 plate both for order 2. At 0:59 send all seven tools to the sink. At 1:03 the plate fails its swab. Close that case, and serve the plate at once.
  - Right: the Plates row has marks 1 and 2, and each can be read and shows its case.
  - Seen: only a 2. Mark 1 is under it, and a click on its middle shows case 2.
- On three careless nights at 375 by 667, the middles of 18, 14 and 10 marks in the Plates row belonged to another case. Every case can still be reached by its tab.

**2. After a stray click, Enter doesn't close a case.**
- Input: start Training. Put an egg in the iron pan, stir it with the spoon, and bin it. As the case opens at 1:03, click where the bread crate is, as a cook in a rush would. Wait two seconds, and press Enter.
- Right: the case closes. README.md says "Escape, Enter or Carry on closes a case", and this press began after the first second.
- Seen: it stays open, through three presses of Enter. A click on the case's own text has the same effect. Escape still closes it, and so does Enter if there was no click.

### For the owner to decide
These follow the ticket, so I don't count them as bugs.
- **Should a tool that was washed and soiled again be a repeat?** In Training, let case 1 find egg on the spoon, and wash the spoon. At 1:09 stir a tomato with it in the iron pan, which still has egg. At 1:15 she says "The spoon again. See case 1." That case blames the egg at 0:01, which was washed off. The pan that really caused the failure is in no chain, so the player loses 5 points and is given the wrong reason. SPEC.md says that every failed swab unrolls "the exact touches that caused it".
- **Should an open case show its number?** She says "See case 1", but no case is numbered until the report, and an earlier one can't be opened during the night.
- **Should an untouched plate be a repeat?** A plate that failed at 1:03 and again at 1:15 stopped the clock twice, with the very same chain.
