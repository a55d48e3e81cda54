# Reviews

## 2027-01-08, at 55bb291

I built the page and drove it in Chromium, with real clicks, keys, downloads and printing.

- **Cues.** I tried a show from each of the ticket's eight cases. I also wrote a separate model from README.md, and compared its cues, run-ups, signposts, flags and printed measures with the page's, for 323 random shows and about 1,900 random steps in them. Nothing differed.
- **Editing and files.** I tried leaving a typed number in a dozen ways, bad numbers, pastes with blank or ragged cells, keys behind dialogs, cuts, dragging a rule, two players of one name, deleting and adding a player, two tabs, replacing a show and getting it back, files and saves that were cut short, and odd names in the download.
- **Size.** At 2,000 bars and 60 players, an edit took 0.4 to 2.3 s, and opening took 2 to 13 s. The slowest show had 50,000 cues.

### Bugs, worst first

**1. A tempo or mark that's typed just after a bar number overwrites the music.**

- Input: in the sample, click the Piano's bar 56. Type 41 in the first "bars" field, and don't press Enter. Click "Tempo change", and type `Allegro 120`.
- Right answer: bar 41 has that tempo, and no dynamic changes. README.md says that a number is taken when you leave its field, and the words were typed after a click in the tempo's field.
- What it did: the field didn't get the focus, and the digits acted as keys for dynamics. The Piano's bars 41–56 all became rests, the Flute, Trombone and Drums got other sources, and bar 41 had no tempo. There was no notice, and the show was saved that way. Undo works until a reload.
- "Mark" does the same. On the first screen, type 39 in the first "bars" field, click "Mark" and type `39`: there's no mark, and the Oboe plays mp in 39–44. The focus is also lost with the second "bars" field, if its number moves the selection's first bar, and with a tap. Words with no digits are just lost. Pressing Enter after the bar number avoids it.

**2. With a very long title, "Save and go on" saves nothing, and still replaces the show.**

- Input: give the sample a title of 260 letters. Choose New, "Blank show", and "Save and go on".
- Right answer: a file that has the show, or else the show stays open. README.md sets no limit on a title, and that question is there so that a show isn't lost.
- What it did: no file arrived, the page gave no warning, and the blank show replaced the work. Only Undo has it then, until a reload. Save alone gives no file either. In headless Chromium on Linux, with its own download settings, 239 letters worked and 240 didn't. Nor did 90 Chinese characters, or 130 Cyrillic letters. Such titles will be rare.

**3. A tempo that's longer than a line loses its end on paper.**

- Input: give bar 39 the tempo `Safety vamp - on cue: “I never saw the light go out, not once in all those years, and I never will, so help me”, then go on in tempo`, and print on Letter.
- Right answer: all of the words, since a player has no other way to read them.
- What it did: the line stops at "then go on i", with no "…" and no warning. About 120 letters fit.

**4. A click on "Use" can be lost after a cue's length is typed.**

- Input: in the sample, click the Flute's bar 18, and "Use" beside the Cello. Type 4 in "Up to", don't press Enter, and click "Use" beside Tobias.
- Right answer: the cue is from Tobias, as it is if Enter is pressed first.
- What it did: the list jumped up 40 pixels during the click, and the cue stayed with the Cello. It didn't happen with bar 21 selected and a length of 3.

### For the owner to decide

I tried each of these, and none breaks a stated rule.

- **One silent bar stops a whole run-up.** Tick New tempo, and make the Piano rest in bar 18: the Flute's cue stays in 20–21, after the stub of 3. Only selecting the cue tells you. It follows from SPEC.md, but the ticket doesn't mention it.
- **A rule's own source can't be chosen by hand directly.** Its "Use" is disabled, and the cue has no length field. To lengthen the Flute's Piano cue by hand, you have to choose someone else, and then the Piano again.
- **A download that fails counts as saved,** as README.md says of a canceled one. "Save and go on" doesn't wait to find out, which is how bug 2 loses a show.
- **A saved show that can't be read is replaced by the next edit.** The page warns that it's showing the sample, and one key then saves over the show and removes the warning. The browser keeps the damaged text, but the page has no way to get it out.
