# Cue Desk

A page for copyists, which adds reminder cues to players' parts after long rests. You build rules for when a cue is needed and who makes a good source. The page applies them to a bar-by-bar chart of the show, and lays out each part as played bars, counted rests and cues.

It's written in Stet, whose pages are experimental, and has only been tried in Chromium. It has no server.

    stet run --watch    # serves the page, and needs Node 22.15 or later
    stet test           # runs the tests, and with --scripts the ones in test/ too
    stet prove          # proves the claims
    stet release        # writes the site to site/dist

## Using it

It opens on a sample number, in which the oboe rests for forty bars.

1. **Fill in the chart.** Select bars, and click a dynamic or press 0 to 6. Type rehearsal marks and tempos above it. You can also paste from a spreadsheet that has a row for each player.
2. **Build rules.** Each says whose parts it's for, when it applies, how long its cue is, whether that may start earlier at a mark or tempo, what a source has to be, which sources it prefers, and whether it adds signposts to long rests. Drag the rules into the order in which to try them.
3. **Check the cues.** Click one to see which rule gave it and why the other sources lost, or to choose a source yourself. A red ! marks an entrance for which no source qualifies.
4. **Take them away.** Print the parts, or download the list under All cues. Every printed page has the player's name and the title. A part shows every tempo, mark and source's name whole, on as many lines as it needs, on paper and on screen.

The browser keeps one show as you work, which all of its tabs share. Save writes it to a file. New and Open ask before they replace it, unless it's exactly the sample, the blank show, or the file that this tab last saved or opened. Undo goes back 100 steps, until the page is reloaded or another tab changes the show. A number is taken when you leave its field or press Enter. If the browser can't keep a change, the page says so, and asks before it's closed.

A file is named by the show's title. If that's over 200 bytes, the name has as many whole characters as fit in 200, which is 200 plain letters, 100 Cyrillic ones, 66 Chinese characters or 50 simple emoji. The title inside the file is always whole.

## Pointing and typing

**A click or a drag selects only the bars that you point at.** The chart stays where it is while you select, even if that leaves blank space under a shorter part. A press becomes a drag once the mouse has moved more than 3 pixels.

**What you type goes into the field that you clicked or tapped,** even if that click is what takes a bar number. A mark or a tempo is then for the bar that's now first in the selection.

**Digits set no dynamic while the last thing that you clicked or tabbed to is in Cue rules,** or in a menu opened there. Nor do they if it's a text field, even one that the page has since replaced, as it does when a tablet is turned. The keys for Undo and Redo don't depend on that.

## Pauses, cuts and choices by hand

**A general pause** is one or more bars in which nobody sounds. If one comes directly before an entrance, the cue ends where the pause begins, and the bars between the two are a counted rest that's labelled "G.P.". Whether a rule applies goes by the whole rest and the real entrance. All that concerns the source is judged as if the rest ended where the pause begins. If the whole rest is pause, there's nothing to cue. An entrance with no source has no warning on paper.

**A tempo outlives a cut.** The last tempo in the cut bars moves to the first bar after them, unless that bar has its own or there is no such bar. That goes for any words, "rit." too, so read the notice, which names the tempo that moved and counts what was lost. Marks and choices by hand are cut along with their bars. When bars are added before bar 1, the opening tempo stays on bar 1, and a mark there moves with its bar.

**A choice by hand belongs to its bar.** It waits unused while there's no entrance there, or while its source is silent where the cue would end, and comes back when it can. Unused choices are counted beside the cues. Click the count to list them, and then to go to one or remove it.

## Starting a cue at a mark

Each rule has a box, "start at a mark or tempo up to 3 bars earlier". It's clear in the sample, in a new rule and in old shows.

The rule chooses its source and its bars just as it would without the box. Then, if the cue's first bar has no mark or tempo, and one of the 3 bars before it in the same rest has one, the cue begins at the nearest such bar. The opening tempo counts. The added bars are a **run-up**: they may take the cue past its rule's length, and the source may be soft or drowned out in them.

**A cue isn't lengthened if its source is silent in any bar of the run-up.** The ticket doesn't mention silence, but the brief says that a cue always comes from a source that is sounding in those bars, and that rule wins. The cue then stays as the rule chose it.

Only the box of the rule that gave the cue counts. A cue that you chose by hand is never lengthened, and nor is a signpost. The run-up is part of the cue everywhere, so signposts, their room and the flags go by the longer cue. Select the cue to see which bar it reached back to and why, or which silence stopped it.

## Signposts

A **signpost** is a short cue part of the way through a long rest. A **count** is a run of counted bars, across marks and tempos, up to the next cue or entrance. The "G.P." after a cue and a part's closing rest aren't counts. A signpost needs **room**: it lies in a rest that has an entrance, before that entrance's cue, with 4 counted bars or more on each side.

Entrances are decided first. Then your own signposts go in, earliest first, and the rule takes the counts that they leave.

**By hand.** Select a counted bar, and place a signpost of 1 to 8 bars from anyone who sounds throughout. It moves or is cut with its first bar, and goes with a deleted player or source. One that can't be used waits among the unused choices, because there's no room, or else because its source is silent.

**By rule.** A rule may add signposts of 1 to 8 bars, to keep counts within a limit of 8 to 2,000 bars. A rest gets them from the first rule that applies to its entrance and has them, whoever gave the cue, and even with "No source". In each count that's over the limit:

1. A bar is possible if a signpost that starts there has room, and someone sounds and meets the rule's source clauses in all of its bars. It's never shortened.
2. Among the possible bars with no more than the limit counted before them, the latest with a mark or tempo is taken, or else the latest. If there are none, the earliest possible bar is taken.
3. The rule's preferences and the usual ties choose the source.
4. That's repeated with what's left after it.

A count that stays over the limit is **flagged** in the chart, but not on paper. The flags are counted beside the cues, and a click there goes to the next. "Give no cue here" drops that rest's flags and its signposts by rule, and leaves yours.

A signpost is drawn and counted as a cue, and has its own line under All cues. So that a player can tell the two apart, an entrance that has a cue says "Play".

## The rules that it keeps

The rules in these four lists are **proved** for every chart and every set of rules, in site/src/music. Read them with "Where the proofs stop", below.

**Parts**

- Every player has a part. It adds up to exactly the score's number of bars, in order, with no gap or overlap.
- A part shows its player playing just where the chart does. It shows just the cues and signposts that were decided on.
- A grouped rest never runs across a rehearsal mark or a tempo change, and two rests only stand side by side where there is one.
- The bars between a cue and its entrance are counted rests that are labelled "G.P.", and no other bars are.
- A bar says "Play" just when it's an entrance that has a cue of its own.
- Working out the parts and the unused choices never crashes.

**An entrance's cue**

- Each entrance is decided exactly once.
- A cue comes from someone else, who is sounding in every bar of it. It lies within the rest, and nobody sounds between its end and the entrance. That goes for a source that's chosen by hand too.
- "Give no cue here" is always honored. So is a source that you chose, unless it's silent in the bar that the cue would end with, or the whole rest is pause.
- The rules decide every other entrance. Its cue comes from the first rule that applies and has a source that qualifies. It has "No source" just when some rule applies, and none that applies has a source.
- Not counting a run-up, a cue has the length that was asked for, unless it reaches the start of the rest or its source doesn't qualify any further back. It's only under its rule's minimum if it reaches the start of the rest.
- A rule's cue gets a run-up just when "Starting a cue at a mark" says so, and then begins at the nearest mark or tempo.
- Ticking "start at a mark or tempo" never changes whether an entrance has a cue, who it's from, where it ends or which rule gave it. A cue that it lengthens has gained 3 bars at most, and wasn't chosen by hand. That rest's signposts and flags may change.

**Signposts and flags**

- A signpost comes from someone else, who sounds in every bar of it. It's in a rest that has an entrance, before that entrance's cue, with 4 counted bars or more on each side.
- A rest's limit is that of the first rule that applies and has signposts. With no such rule, or with "Give no cue here", the rest has no flags and no signposts by rule.
- A count is flagged just when it's over that limit, and then no signpost by that rule would fit in it.
- A signpost by rule is only put into a count that's over the limit. It has the rule's length, starts at the bar that steps 1 and 2 under "Signposts" give, and has a source that meets the rule's clauses.

**Unused choices**

- Every choice by hand either decides its entrance or is listed as unused, and never both.
- Every signpost by hand is either in its part, with the bar, length and source that you chose, or listed as unused, and never both. It's only unused if its source is silent, or it has no room once your signposts at earlier bars are in.
- The list has nothing else, and is in score order and then by bar.
- The reason that's listed for a signpost is true. For an entrance's choice, "no entrance" and "the source is silent" are true when they're given, but that it's always one of those two is only tested.

These are **proved** of editing, for every show:

- Adding or cutting bars never changes the tempo in force at a bar that stays.
- A bar that stays keeps its dynamics, its mark, its choices by hand, and the signposts by hand that start in it. It keeps its tempo too, apart from the two moves under "A tempo outlives a cut". New bars are otherwise blank.
- Adding or cutting bars is only refused if it would leave no bars, or over 2,000.
- Moving a player takes their dynamics, choices and signposts by hand along. The others keep theirs, and their order.
- Deleting a player removes their line, their choices and signposts by hand, those that have them as a source, and their name from the rules. The rest of the show stays as it was. A show's only player can't be deleted.
- A new player is silent, and the rest of the chart stays as it was. No two players share an id.
- Choosing by hand at one entrance changes the choice at no other. Placing, changing or removing a signpost by hand changes nothing else that's saved.

It's **proved** that the name of every file that the page hands to the browser is 210 bytes at most. That the file then arrives, with the whole title in it, is only tested, by test/saved_files.mjs.

The compiler **checks** that no control adds or cuts bars, or deletes a player, by a call that would leave the choices by hand behind.

**Where the proofs stop.**

- They take the code's word for whether a rule applies, and whether a source meets a clause. So they'd still hold if no rule ever applied. Nor do they say which of the qualifying sources wins, for a cue or a signpost.
- They cover the parts and the unused choices as they're worked out, by `all_parts` and `unused_choices`, and not how they're drawn, printed or downloaded.
- They don't show that a click or a key makes the edit that you meant, at the bars and the player that you selected, or that an edit never crashes.

These are **only tested**:

- Whose parts a rule is for, its switch, the meaning of each clause, and the ranking of sources. music/plain_model.tests has a second, plain copyist, which has to agree on every decision, signpost, flag and measure of hundreds of made-up shows. Those have up to 144 bars, 6 players and 6 rules.
- That signposts never change an entrance's cue. The rules above for that cue are proved whatever signposts there are, but not that the same source wins. The same file decides each entrance with and without them.
- Setting a dynamic, a mark or a tempo, and that a new player inherits no choices. music/edits.tests compares runs of edits with a plain chart.
- The explanations, including a run-up's, a part's tally, the totals of cues and flags, the cue sheet, editing names and rules, pasting, a cut's notice, Undo, saving, files, the question before New and Open, and all that's drawn. test/printed_pages.mjs has Chromium print to PDFs, and reads back each page's heading and that there's room for it. test/long_words.mjs reads back long tempos, and measures that no words in a part are cut off or cover anything. That a label which the chart cuts off ends in "…" has only been seen in pictures. The page hasn't been tried with a screen reader.
- What a click or a drag selects. test/pointing.mjs tries them in Chromium, with scroll bars, in windows from a phone's size up, scrolled and not.
- Which field gets what you type, and when digits set a dynamic, in typing.tests and commands.tests.

These are **checked at run time**, whenever a file or a saved show is read: its limits, that its lines are all of one length, and that no two players or rules share an id.

A proof also trusts the compiler, and Stet 56 got one comparison wrong in the page's build (see the comment in music/layout.stet). So page_build.tests compares the page with the tests' own build. For 45 shows it reads back the cue sheet, the unused choices, the chart's cues and flags, and each measure: its bars, whether it's played, rested or cued, and its dynamic, source, "G.P." or "Play". It also compares what's saved after bars are added and cut, and after players are moved, deleted and added.

## What was decided where the brief is silent

- The chart has no pitches or meters, so slashes and small notes only show where the music goes.
- A cue is shortened if its source only qualifies for the last few bars, down to the rule's minimum. If the rest is shorter than that, not counting a general pause at its end, all of it is cued.
- "The loudest" goes by the cue's last bar. A tie on every preference goes to the longer cue, and then to the source that's higher in the score.
- A cue that was shortened can still gain a run-up, even over the soft bar that shortened it. Choosing another source by hand drops the run-up, as it's then your cue.
- A tempo on the bar of the entrance counts as a change during the rest. The opening tempo doesn't.
- Singers have parts, but "all instruments" leaves them out.
- A file that was edited by hand may name a bar or a player that it hasn't got, or have a second choice for one entrance or a second signpost at one bar. Those are dropped when it's opened, with no notice, since none of them affects a cue.
- If the whole rest is pause, a source that was chosen by hand is listed as silent.
- A signpost can be placed at a counted bar that has no room. The page warns of that first, and it then waits as unused.
- A signpost by hand is judged for room against your earlier ones alone, so one whose source is silent is listed as silent even if a later one has taken its place.
- Choosing another source for a rule's signpost makes it yours, at the same bar. One signpost by rule can't be removed alone.
- A signpost and an entrance's choice can belong to the same bar, and neither replaces the other. The list of unused choices marks the first "(signpost)".
- All cues is still in score order, and each part's lines are in order of bars.
- A desktop's chart margin grows to fit its longest name, up to about 22 letters. Every cue and tempo in the chart shows whole on hover, cut off or not. Where a rehearsal mark fills the only bar that its tempo has, there's no space for the "…".
- A tab remembers the file that it last saved or opened through a reload, until it's closed. A file counts as saved once it's handed to the browser, since a page can't tell if the download is then canceled.
- Chromium only repeats a heading that takes under a quarter of the page, which a title of 200 letters still does.
- A tab that has missed another's change catches up at its next edit, and says that it didn't make that edit.
- A show has up to 2,000 bars and 60 players. At that size an edit can take over a second, so chart a long show a number at a time. New can carry over the players and the rules.

## The code

In site/src, music/ has the score, the rules and the layout, and words/ puts them into sentences. Neither has any vars or views. desk.stet and selection.stet hold the shared state, and chart/, rules/ and parts/ draw it.

It uses Stet's own parts, apart from these:

- The chart isn't an extra/data_table grid, which edits a record's fields and draws a cell for each. A chart is a timeline of up to 2,000 columns, with phrases and cues that span them. It does use that package's cursor, block and paste rules.
- A rule's preferences are ordered by a button and not by extra/sortable, since clauses have no ids.
- The unused choices are a plain list in a popover and not an extra/data_table, since their order is fixed and there's nothing to sort or filter.
- The question before New and Open is the dialog widget's AlertDialog and not its `confirm`, which only has two answers.
- The help lists its keys itself and not by the shortcuts widget's sheet, since some belong to the chart alone.
