# Reviews

## 2027-01-08, at 55bb291

I built the page and drove it in Chromium, with real clicks, keys, downloads and printing.

- **Cues.** I tried a show from each of the ticket's eight cases. I also wrote a separate model from README.md, and compared its cues, run-ups, signposts, flags and printed measures with the page's, for 323 random shows and about 1,900 random steps in them. Nothing differed.
- **Editing and files.** I tried leaving a typed number in a dozen ways, bad numbers, pastes with blank or ragged cells, keys behind dialogs, cuts, dragging a rule, two players of one name, deleting and adding a player, two tabs, replacing a show and getting it back, files and saves that were cut short, and odd names in the download.
- **Size.** At 2,000 bars and 60 players, an edit took 0.4 to 2.3 s, and opening took 2 to 13 s. The slowest show had 50,000 cues.

### Bugs, worst first

**1. A tempo or mark that's typed just after a bar number overwrites the music.**

- Input: in the sample, click the Piano's bar 56. Type 41 in the first "bars" field, and don't press Enter. Click "Tempo change", and type `Allegro 120`.
- Right answer: bar 41 has that tempo, and no dynamic changes. README.md says that a number is taken when you leave its field, and the words were typed after a click in the tempo's field.
- What it did: the field didn't get the focus, and the digits acted as keys for dynamics. The Piano's bars 41–56 all became rests, the Flute, Trombone and Drums got other sources, and bar 41 had no tempo. There was no notice, and the show was saved that way. Undo works until a reload.
- "Mark" does the same. On the first screen, type 39 in the first "bars" field, click "Mark" and type `39`: there's no mark, and the Oboe plays mp in 39–44. The focus is also lost with the second "bars" field, if its number moves the selection's first bar, and with a tap. Words with no digits are just lost. Pressing Enter after the bar number avoids it.

**2. With a very long title, "Save and go on" saves nothing, and still replaces the show.**

- Input: give the sample a title of 260 letters. Choose New, "Blank show", and "Save and go on".
- Right answer: a file that has the show, or else the show stays open. README.md sets no limit on a title, and that question is there so that a show isn't lost.
- What it did: no file arrived, the page gave no warning, and the blank show replaced the work. Only Undo has it then, until a reload. Save alone gives no file either. In headless Chromium on Linux, with its own download settings, 239 letters worked and 240 didn't. Nor did 90 Chinese characters, or 130 Cyrillic letters. Such titles will be rare.

**3. A tempo that's longer than a line loses its end on paper.**

- Input: give bar 39 the tempo `Safety vamp - on cue: “I never saw the light go out, not once in all those years, and I never will, so help me”, then go on in tempo`, and print on Letter.
- Right answer: all of the words, since a player has no other way to read them.
- What it did: the line stops at "then go on i", with no "…" and no warning. About 120 letters fit.

**4. A click on "Use" can be lost after a cue's length is typed.**

- Input: in the sample, click the Flute's bar 18, and "Use" beside the Cello. Type 4 in "Up to", don't press Enter, and click "Use" beside Tobias.
- Right answer: the cue is from Tobias, as it is if Enter is pressed first.
- What it did: the list jumped up 40 pixels during the click, and the cue stayed with the Cello. It didn't happen with bar 21 selected and a length of 3.

### For the owner to decide

I tried each of these, and none breaks a stated rule.

- **One silent bar stops a whole run-up.** Tick New tempo, and make the Piano rest in bar 18: the Flute's cue stays in 20–21, after the stub of 3. Only selecting the cue tells you. It follows from SPEC.md, but the ticket doesn't mention it.
- **A rule's own source can't be chosen by hand directly.** Its "Use" is disabled, and the cue has no length field. To lengthen the Flute's Piano cue by hand, you have to choose someone else, and then the Piano again.
- **A download that fails counts as saved,** as README.md says of a canceled one. "Save and go on" doesn't wait to find out, which is how bug 2 loses a show.
- **A saved show that can't be read is replaced by the next edit.** The page warns that it's showing the sample, and one key then saves over the show and removes the warning. The browser keeps the damaged text, but the page has no way to get it out.

## 2027-01-08, at bd7c584

The code is as it was for the review above, so I looked where that one didn't, and didn't try its four bugs again. I drove the built page in Chromium.

- **The pointer.** I made about 430 clicks in the chart with a mouse that moves a pixel while it's down, at six window sizes, scrolled and not. That found the bug below.
- **Keys and fields.** I tried digits and pastes in lists, menus and dialogs, French and Russian keyboards, Japanese input, the browser's own Undo in a field, taps straight after a typed number, moving a player by the keys, all 100 steps of Undo, and fast typing in the largest show. 1,500 random clicks and keys gave no error, and the part on show always added up.
- **Keeping work.** I killed the browser four times, 0 to 2 s after an edit, and lost nothing. I also tried Back after another tab's edit, full storage, one file opened twice, a file with no signposts or boxes, a show of one bar, and files edited by hand to have odd ids, choices and clauses.
- **Taking it away.** I sorted, searched and filtered All cues, and downloaded a list of several pages. I printed to PDFs in dark mode, with a dialog or menu open, and at the largest size. I couldn't reach the browser's print preview.

### Bug

**1. A click or a drag in the chart can select other players' bars, and the next dynamic overwrites them.**

- Input: open the sample in a window whose page area is 1536 × 730. Click the Cello's bar 1, and scroll to the bottom to see all of its part. Click the Violin's bar 24, letting the mouse move one pixel sideways while its button is down. Press 4.
- Right answer: the Violin alone plays mf in bar 24, since that's the bar that was clicked. README.md says "Select bars, and click a dynamic or press 0 to 6".
- What it did: the chart jumped down 127 pixels during the click, and bar 24 of seven players was selected, from the Clarinet to the Violin. All seven became mf, and that was saved. The Clarinet's and the Horn's rows were out of sight, as was the "7 players" label. Undo is the only way back, and it ends at a reload.
- A level drag along the Violin's bars 24–27 does it too. The chart shakes, and the selection changes among 7, 2 and 1 players with each move, so the result depends on when you let go. At 1440 × 790, the click selected six players. With the page scrolled 200 pixels at 1536 × 730, 11 of 48 such clicks went wrong. A mouse that's perfectly still selects the right bar.
- It can also take an extra bar, with no scrolling. At 1920 × 950, with scroll bars that take up room, click the Horn's bar 31, click the middle of the Violin's bar 54 in the same way, and press 0. The chart grew 15 pixels wider during the click, and bars 53 and 54 both became rests.

### For the owner to decide

I tried each of these, and none breaks a stated rule.

- **Printing all the parts of the largest show takes nearly 7 minutes.** That was 405 s for 2,000 bars and 60 players, on 710 pages. One of those parts took 3 s, all the parts of 1,000 bars and 25 players took 32 s, and those of 250 bars and 15 players took 3 s. README.md only warns that edits are slow at that size.
- **Digits change the chart while you're editing a rule.** On the first screen, edit Long rests, add the condition "The rest is long", and type `12` without clicking its field. The condition stays at 8, and the Oboe's bar 45 goes from mp to p, with no notice. The keys for dynamics are meant to work anywhere outside a field, and could be kept to the chart.
- **A number that's out of range goes back without saying why.** Add signposts to a rule, type 6 as the limit, and press Enter and then Tab. The field goes back to 24, and the page never says that the least is 8.
