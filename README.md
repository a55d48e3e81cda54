# Cue Desk

Cue Desk is a web page for a copyist who prepares the players' parts for a show. After a long rest a player needs a **cue**, which is a few small notes that show what someone else is playing. The bar where the player comes in again is an **entrance**, and the player or singer whose music is in the cue is its **source**.

You chart who plays each bar and how loudly, and build rules for when an entrance needs a cue and who makes a good source. The page then lays out each part as played bars, counted rests and cues, ready to print.

## Starting it

You need Stet, and Node 22.15 or later. Run this in the project's folder, and open the address that it prints:

    stet run --watch

The page has no server of its own, and your work stays in the browser. It has only been tried in Chromium, and Stet's pages are experimental.

## From a rule to a printed part

The page opens on a sample number, "No. 7, The Lighthouse Keeper". The Oboe's entrance at bar 45 is selected, after a rest of forty bars. Beside the part, the page says:

> Cued from Mara in bars 41–44, by “Long rests”.

To give the Oboe more warning, and print the part:

1. Under Cue rules, find "Long rests" and click **Edit clauses**.
2. Under "Cue", change the 4 to 6, and press Enter. The page now says: Cued from Mara in bars 39–44, by “Long rests”.
3. Click **Print**, and then **Only Oboe**.

The printed part has rests of 4, 8, 12, 5, 3 and 2 bars, then Mara's cue in bars 39 to 44, and "Play" at bar 45. It ends with "16 played + 34 counted + 6 cued = 56 bars".

For a show of your own, choose **New** and then **Blank show**, and work in this order:

1. **Fill in the chart.** Name everyone under Players. Select bars, and click a dynamic or press 0 to 6. Type rehearsal marks and tempos above the chart. You can also paste from a spreadsheet that has a row for each player.
2. **Build the rules,** and drag them into the order in which to try them.
3. **Check the cues.** Click one to see which rule gave it and why the other sources lost, or to choose a source yourself. A red ! marks an entrance for which no source qualifies.
4. **Take them away.** Print the parts, or download the list under All cues. Save keeps the show in a file.

## What is proved, and what is only tested

It's **proved**, for every chart and every set of rules, that a cue's source sounds in every bar of it, that grouped rests break at rehearsal marks and tempo changes, and that every part adds up to the score's number of bars. It's also proved that each choice that you make by hand is either used or listed as unused, and that it stays with its bar when other bars are added or cut.

What each clause of a rule means, and which of the qualifying sources wins, are **only tested**. So is all that you see, click, print or save. Each rule under [The rules](#the-rules) is marked if it's proved, and [How it's checked](#how-its-checked) says where the proofs stop.

## Known limits

- A click on "Use" can be lost straight after a cue's length is typed. Pressing Enter first avoids it.
- A rule's number that's out of range is refused without giving the range.
- A rule's own source can only be chosen by hand by way of another.
- The next edit replaces a saved show that can't be read.
- Printing every part of a very long show takes minutes.
- Outside a field, a paste goes to the chart even while a rule is being edited.
- A title of nothing but dots gives a file named "json".

## The rules

Each section ends with those of its rules that are proved, if it has any, and they hold for every show. The others are only tested, unless they say otherwise.

### The chart

A show has up to 2,000 bars and 60 players. At that size an edit can take over a second, so chart a long show a number at a time. New can carry over the players and the rules. The chart has no pitches or meters, so a part's slashes and small notes only show where the music goes.

A desktop's chart margin grows to fit its longest name, up to about 22 letters. Every cue and tempo in the chart shows whole on hover, cut off or not. One that's cut off ends in "…", except where a rehearsal mark fills the only bar that its tempo has.

A **choice by hand** is your own decision about a cue, and a **signpost** is a short cue part of the way through a long rest. Each has its own section below.

After a cut, read the notice, which names any tempo that moved and counts the marks and tempos that were lost.

These are **proved**:

- Adding or cutting bars is only refused if it would leave no bars, or over 2,000.
- A bar that stays keeps its dynamics, its mark and its choices by hand, including the signposts by hand that start in it. A bar that's cut takes those with it.
- A bar that stays keeps its tempo too, apart from two moves. The last tempo in the cut bars, even a "rit.", moves to the first bar after them, unless that bar has its own or there is no such bar. And when bars are added before bar 1, the opening tempo stays on bar 1, though a mark there moves with its bar. New bars are otherwise blank.
- Adding or cutting bars never changes the tempo in force at a bar that stays.
- Moving a player takes their dynamics, choices and signposts by hand along. The others keep theirs, and their order.
- Deleting a player removes their line, their choices and signposts by hand, those that have them as a source, and their name from the rules. The rest of the show stays as it was. A show's only player can't be deleted.
- A new player is silent, and the rest of the chart stays as it was. No two players share an id.

### An entrance's cue

Each cue rule says whose parts it's for, when it applies, how long its cue is and how short it may be, what a source has to be, and which sources it prefers. It can also start its cues at a mark, and add signposts to long rests, both of which are described below.

- Singers have parts, but "all instruments" leaves them out.
- A tempo on the bar of the entrance counts as a change during the rest. The opening tempo doesn't.
- "The loudest" goes by the cue's last bar. A tie on every preference goes to the longer cue, and then to the source that's higher in the score.

A **general pause** is one or more bars in which nobody sounds. If one comes directly before an entrance, whether a rule applies still goes by the whole rest and the real entrance. All that concerns the source is judged as if the rest ended where the pause begins. If the whole rest is pause, there's nothing to cue.

These are **proved**:

- Each entrance is decided exactly once.
- Unless your choice by hand decides it, its cue comes from the first rule that applies and has a source that qualifies. It has "No source" just when some rule applies, and none that applies has a source.
- A cue comes from someone else, who is sounding in every bar of it. It lies within the rest, and ends at the entrance, or where a general pause before the entrance begins. That goes for a source that's chosen by hand too.
- Before any lengthening to a mark, a cue has the length that was asked for, unless it reaches the start of the rest, or is shortened because its source doesn't qualify any further back. It's only under its rule's minimum if the rest is that short, not counting a general pause at its end, and then all of that is cued.

### Starting a cue at a mark

Each rule has a box, "start at a mark or tempo up to 3 bars earlier". It's clear in the sample, in a new rule, and in a saved show that doesn't mention it. The bars that it adds to a cue are a **run-up**. They may take the cue past its rule's length, and the source may be soft or drowned out in them. So a cue that was shortened can still gain a run-up, even over the soft bar that shortened it.

The run-up is part of the cue everywhere, so signposts, their room and the flags go by the longer cue, and may change when the box is ticked. A signpost is never lengthened itself. Select the cue to see which bar it reached back to and why, or which silence stopped it.

These are **proved**:

- The rule chooses its source and its bars just as it would without the box. Ticking it never changes whether an entrance has a cue, who it's from, where it ends or which rule gave it.
- If the cue's first bar has no mark or tempo, and one of the 3 bars before it in the same rest has one, the cue begins at the nearest such bar. The opening tempo counts. But if the source is silent in any bar of that run-up, the cue stays as the rule chose it. No other cue is lengthened.
- Only the box of the rule that gave the cue counts. A cue that you chose by hand is never lengthened, so choosing another source drops the run-up.

### Signposts

Signposts break up a long rest. A **count** is a run of counted bars, across marks and tempos, up to the next cue or entrance. A general pause after a cue and a part's closing rest aren't counts. A signpost has **room** if it lies in a rest that has an entrance, before that entrance's cue, with 4 counted bars or more on each side.

Entrances are decided first, so a signpost never changes an entrance's cue. Then your own signposts go in, earliest first, and the rule takes the counts that they leave.

**By hand.** Select a counted bar, and place a signpost of 1 to 8 bars from anyone who sounds throughout. If it has no room, the page warns of that first, and it then waits as unused. Choosing another source for a rule's signpost makes it yours, at the same bar. One signpost by rule can't be removed alone.

**By rule.** A rule may add signposts of 1 to 8 bars, to keep counts within a limit of 8 to 2,000 bars. Its preferences and the usual ties choose each source. A count that stays over the limit is **flagged** in the chart. The flags are counted beside the cues, and a click there goes to the next.

These are **proved**:

- Every signpost has room, and comes from someone else, who sounds in every bar of it.
- A rest's limit and its signposts by rule come from the first rule that applies to its entrance and has signposts, whoever gave the cue, and even with "No source". With no such rule, or with "Give no cue here", the rest has no flags and no signposts by rule. Yours stay.
- A signpost by rule is only put into a count that's over the limit. It has the rule's length, never less, and a source that meets the rule's clauses. Its bar is found in this way:
  1. A bar is possible if a signpost that starts there has room, and someone sounds and meets the rule's source clauses in all of its bars.
  2. Among the possible bars with no more than the limit counted before them, the latest with a mark or tempo is taken, or else the latest. If there are none, the earliest possible bar is taken.
  3. That's repeated with what's left of the count.
- A count is flagged just when it's over the limit, and then no signpost by that rule would fit in it.

### Choices by hand

At any entrance you can overrule the rules, with a source of your own or with "Give no cue here". Such a choice belongs to its bar, as a signpost by hand belongs to its first. Either waits **unused** while it can't be followed, and comes back when it can. Unused choices are counted beside the cues. Click the count to list them, and then to go to one or remove it.

A signpost and an entrance's choice can belong to the same bar, and neither replaces the other. The list marks the first "(signpost)".

An entrance's choice is listed with one of two reasons: there's no entrance at its bar, or its source is silent. The second is also given if the whole rest is pause.

These are **proved**:

- "Give no cue here" is always honored at an entrance. So is a source that you chose, unless it's silent in the bar that the cue would end with, or the whole rest is pause.
- Every entrance's choice either decides its entrance or is listed as unused, and never both. Each of its two reasons is true when it's given, but that it's always one of those two is only tested.
- Every signpost by hand is either in its part, with the bar, length and source that you chose, or listed as unused, and never both. It's listed as having no room if it has none once your signposts at earlier bars are in. Otherwise it's only listed if its source is silent, and with that reason, even if a later one has taken its place.
- The list has nothing else, and is in score order and then by bar.
- Choosing by hand at one entrance changes the choice at no other. Placing, changing or removing a signpost by hand changes nothing else that's saved.

### Parts and the list of cues

A part shows every tempo, mark and source's name whole, on as many lines as it needs, on paper and on screen. Paper has no flags, and no warning at an entrance that has no source. Every printed page has the player's name and the title. Chromium only repeats a heading that takes under a quarter of the page, which a title of 200 letters still does.

A signpost is drawn and counted as a cue, and has its own line under All cues. That list is in score order, and each part's lines are in order of bars.

These are **proved**:

- Every player has a part. It adds up to exactly the score's number of bars, in order, with no gap or overlap.
- A part shows its player playing just where the chart does. It shows just the cues and signposts that were decided on.
- A grouped rest never runs across a rehearsal mark or a tempo change, and two rests only stand side by side where there is one.
- The bars of a general pause between a cue and its entrance are counted rests that are labelled "G.P.", and no other bars are.
- A bar says "Play" just when it's an entrance that has a cue of its own, so that a player can tell that cue from a signpost.
- Working out the parts and the unused choices never crashes.

### Pointing and typing

- A click or a drag selects only the bars that you point at. The chart stays where it is while you select, even if that leaves blank space under a shorter part. A press becomes a drag once the mouse has moved more than 3 pixels.
- A number is taken when you leave its field or press Enter.
- What you type goes into the field that you clicked or tapped, even if that click is what takes a bar number. A mark or a tempo is then for the bar that's now first in the selection.
- Digits set no dynamic while the last thing that you clicked or tabbed to is in Cue rules, or in a menu opened there. Nor do they if it's a text field, even one that the page has since replaced, as it does when a tablet is turned. The keys for Undo and Redo don't depend on that.

### Keeping your work

- The browser keeps one show as you work, which all of its tabs share. If it can't keep a change, the page says so, and asks before it's closed.
- A tab that has missed another's change catches up at its next edit, and says that it didn't make that edit.
- Undo goes back 100 steps, until the page is reloaded or another tab changes the show.
- New and Open ask before they replace the show, unless it's exactly the sample, the blank show, or the file that this tab last saved or opened. A tab remembers that file through a reload, until it's closed.
- A file counts as saved once it's handed to the browser, since a page can't tell if the download then fails or is canceled.
- A file is named by the show's title. If that's over 200 bytes, the name has as many whole characters as fit in 200, which is 200 plain letters, 100 Cyrillic ones, 66 Chinese characters or 50 simple emoji. The title inside the file is always whole.
- Whenever a file or a saved show is read, it's **checked** that it keeps to its limits, that its lines are all of one length, and that no two players or rules share an id.
- A file that was edited by hand may name a bar or a player that it hasn't got, or have a second choice for one entrance or a second signpost at one bar. Those are dropped when it's opened, with no notice, since none of them affects a cue.

It's **proved** that the name of every file that the page hands to the browser is 210 bytes at most.

## How it's checked

    stet prove             # proves the claims
    stet test --scripts    # runs the tests, and the scripts in test/
    stet release           # writes the site to site/dist

**The proofs stop here:**

- They take the code's word for whether a rule applies, and whether a source meets a clause. So they'd still hold if no rule ever applied. Nor do they say which of the qualifying sources wins, for a cue or a signpost.
- They cover the parts and the unused choices as they're worked out, by `all_parts` and `unused_choices`, and not how they're drawn, printed or downloaded.
- They don't show that a click or a key makes the edit that you meant, at the bars and the player that you selected, or that an edit never crashes. The compiler does check that no control adds or cuts bars, or deletes a player, by a call that would leave the choices by hand behind.

**These are only tested:**

- Whose parts a rule is for, its switch, the meaning of each clause, and the ranking of sources. music/plain_model.tests has a second, plain copyist, which has to agree on every decision, signpost, flag and measure of hundreds of made-up shows. Those have up to 144 bars, 6 players and 6 rules.
- That signposts never change an entrance's cue. The rules for that cue are proved whatever signposts there are, but not that the same source wins. The same file decides each entrance with and without them.
- Setting a dynamic, a mark or a tempo, and that a new player inherits no choices. music/edits.tests compares runs of edits with a plain chart.
- The explanations, including a run-up's, a part's tally, the totals of cues and flags, the cue sheet, editing names and rules, pasting, a cut's notice, Undo, saving, files, the question before New and Open, and all that's drawn. app.tests follows the example above.
- Paper. test/printed_pages.mjs has Chromium print to PDFs, and reads back each page's heading and that there's room for it. test/long_words.mjs reads back long tempos, and measures that no words in a part are cut off or cover anything.
- That a saved file arrives, with the whole title in it. test/saved_files.mjs saves to a real disk.
- What a click or a drag selects. test/pointing.mjs tries them in Chromium, with scroll bars, in windows from a phone's size up, scrolled and not.
- Which field gets what you type, and when digits set a dynamic, in typing.tests and digits.tests.

That a label which the chart cuts off ends in "…" has only been seen in pictures. The page hasn't been tried with a screen reader.

A proof also trusts the compiler, and Stet 56 gets one comparison wrong in a page's build (see the comment in music/layout.stet). So page_build.tests compares the page with the tests' own build. For 45 shows it reads back the cue sheet, the unused choices, the chart's cues and flags, and each measure: its bars, whether it's played, rested or cued, and its dynamic, source, "G.P." or "Play". It also compares what's saved after bars are added and cut, and after players are moved, deleted and added.

## The code

The program is in site/src, and the page begins in app.stet.

- **music/** has the score, the rules and the layout, and the claims about them. show.stet is all that's saved, and pins.stet keeps both kinds of choice by hand in it. part.stet works out a part, with its specs and proofs in part/. signposts.stet has a file in signposts/ for each of placing by hand, placing by rule and flags.
- **words/** puts the music into sentences. Neither it nor music/ has any vars or views.
- **desk.stet** and **selection.stet** hold the shared state. commands.stet has the shortcuts, and digits.stet knows when digits are for the chart. files.stet has New, Open and Save, and downloads.stet limits a file's name.
- **chart/**, **rules/** and **parts/** draw the page. chart/stillness.stet keeps the chart from moving under the pointer.
- **The tests** are beside the code, and share helpers.tests and music/sample_names.tests. The scripts in the project's test/ drive a real Chromium.

The specs and the plain models repeat some of the code on purpose, down to its numbers, so that one slip can't change both. Don't merge them with it.

The page uses Stet's own parts, apart from these:

- The chart isn't an extra/data_table grid, which edits a record's fields and draws a cell for each. A chart is a timeline of up to 2,000 columns, with phrases and cues that span them. It does use that package's cursor, block and paste rules.
- A rule's preferences are ordered by a button and not by extra/sortable, since clauses have no ids.
- The unused choices are a plain list in a popover and not an extra/data_table, since their order is fixed and there's nothing to sort or filter.
- The question before New and Open is the dialog widget's AlertDialog and not its `confirm`, which only has two answers.
- The help lists its keys itself and not by the shortcuts widget's sheet, since some belong to the chart alone.
