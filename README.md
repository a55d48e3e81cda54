# Cue Desk

A page for copyists, which adds reminder cues to players' parts after long rests. You build rules for when a cue is needed and who makes a good source. The page applies them to a bar-by-bar chart of the show, and lays out each part as played bars, counted rests and cues.

It's written in Stet, whose pages are experimental, and has only been tried in Chromium. It has no server.

    stet run --watch    # serves the page, and needs Node 22.15 or later
    stet test           # runs the tests
    stet prove          # proves the claims
    stet release        # writes the site to site/dist

## Using it

It opens on a sample number, in which the oboe rests for forty bars.

1. **Fill in the chart.** Select bars, and click a dynamic or press 0 to 6. Type rehearsal marks and tempos above it. You can also paste from a spreadsheet that has a row for each player.
2. **Build rules.** Each says whose parts it's for, when it applies, how long its cue is, what a source has to be, and which sources it prefers. Drag the rules into the order in which to try them.
3. **Check the cues.** Click one to see which rule gave it and why the other sources lost, or to choose a source yourself. A red ! marks an entrance for which no source qualifies.
4. **Take them away.** Print the parts, or download the list under All cues.

The show is kept in the browser as you work, and Save writes it to a file. Undo goes back 100 steps, until the page is reloaded or another tab changes the show.

## The rules that it keeps

These are **proved** for every chart and every set of rules, in site/src/music:

- A cue comes from someone else, who is sounding in every bar of it. It lies within the rest, and ends at the entrance. That goes for a source that's chosen by hand too.
- A grouped rest never runs across a rehearsal mark or a tempo change, and two rests only stand side by side where there is one.
- Every part adds up to exactly the score's number of bars, in order, with no gap or overlap.
- A part never shows a rest or a cue where its player plays, nor the other way round. It shows just the cues that were decided on.
- When the rules decide an entrance, the cue comes from the first one that applies and has a source that qualifies. "No source" is only reported when none has. What each clause means is only tested.

The proofs are about calls that return, and don't show that nothing panics.

These are **only tested**: the meaning of each clause, the ranking of sources, the exact length of a cue, that a choice by hand is honored, the explanations, editing, Undo, saving, files, and all that's drawn. The printout's styles are tested, but not its page breaks. It hasn't been tried with a screen reader.

A proof also trusts the compiler. Stet 56 got one comparison wrong in the page's build (see the comment in music/layout.stet), so a test checks the page's parts against those from the tests' own build.

## What was decided where the brief is silent

- The chart has no pitches or meters, so slashes and small notes only show where the music goes.
- If everyone is silent in the bar before an entrance, it gets no cue. Nothing is cued from before the silence.
- A cue is shortened if its source only qualifies for the last few bars, down to the rule's minimum. If the whole rest is shorter than that, all of it is cued.
- "The loudest" goes by the bar before the entrance. A tie on every preference goes to the longer cue, and then to the source that's higher in the score.
- A tempo on the bar of the entrance counts as a change during the rest. The opening tempo doesn't.
- Singers have parts, but "all instruments" leaves them out.
- A choice by hand belongs to its bar. It waits unused while its source is silent, or while there's no entrance there.
- A show has up to 2,000 bars and 60 players. At that size an edit can take over a second, so chart a long show a number at a time. New can carry over the players and the rules.

## The code

In site/src, music/ has the score, the rules and the layout, and words/ puts them into sentences. Neither has any vars or views. desk.stet and selection.stet hold the shared state, and chart/, rules/ and parts/ draw it.

It uses Stet's own parts, apart from these:

- The chart isn't an extra/data_table grid, which edits a record's fields and draws a cell for each. A chart is a timeline of up to 2,000 columns, with phrases and cues that span them. It does use that package's cursor, block and paste rules.
- A rule's preferences are ordered by a button and not by extra/sortable, since clauses have no ids.
- The help lists its keys itself and not by the shortcuts widget's sheet, since some belong to the chart alone.
