#!/usr/bin/env node
// Clicks and drags in the chart with a mouse that stays where it is in the window, and with scroll
// bars that take up room. A page test has neither.
import assert from "node:assert/strict";
import { test } from "node:test";
import { withTab } from "./support/chromium.mjs";
import { players } from "./support/sample.mjs";

const [horn, violin, cello] = ["Horn", "Violin", "Cello"].map(name => players.indexOf(name));
const rulerLanes = 2;

// Where the grid is in the window, and the size of one bar of one player.
function measure(tab) {
  return tab.run(lanes => {
    const { x, y, width, height } = grid.getBoundingClientRect();
    return { x, y, bar: width / chart.style.getPropertyValue("--bars"), lane: height / lanes };
  }, rulerLanes + players.length);
}

function middleOf(grid, row, bar) {
  return { x: grid.x + (bar - 0.5) * grid.bar, y: grid.y + (rulerLanes + row + 0.5) * grid.lane };
}

// Who is selected, and the first and last bars.
function selected(tab) {
  return tab.run(() => [
    document.querySelector(".selected-players").textContent,
    ...["From bar", "To bar"].map(label => Number(document.querySelector(`[aria-label="${label}"]`).value)),
  ]);
}

// Each player's dynamic in each bar, as the chart draws them.
function levels(tab) {
  return tab.run(() => [...document.querySelectorAll(".lane.ruled")].map(lane => {
    const line = Array(56).fill("rest");
    for (const run of lane.querySelectorAll(".run")) {
      const [from, count] = ["--from", "--count"].map(name => Number(run.style.getPropertyValue(name)));
      line.fill(run.textContent, from, from + count);
    }

    return line;
  }));
}

// Scrolls whichever holds the chart, its pane or the whole page.
async function scrollTo(tab, top) {
  await tab.run(top => (chart.closest(".pane") ?? document.scrollingElement).scrollTo(0, top), top);
  await tab.settle();
}

async function shakyClick(tab, point) {
  const moved = { ...point, x: point.x + 1 };
  await tab.press(point);
  await tab.dragTo(moved);
  await tab.release(moved);
}

async function scrollDownTheCellosPart(tab) {
  await tab.resize(1536, 730);
  await tab.click(middleOf(await measure(tab), cello, 1));
  await scrollTo(tab, 9999);
}

test("a shaky click on a page that's scrolled sets just that bar", () => withTab(async tab => {
  const expected = await levels(tab);
  expected[violin][23] = "mf";
  await scrollDownTheCellosPart(tab);
  await shakyClick(tab, middleOf(await measure(tab), violin, 24));
  await tab.type("4");
  assert.deepEqual(await levels(tab), expected);
}));

test("a level drag on a page that's scrolled stays with its player", () => withTab(async tab => {
  await scrollDownTheCellosPart(tab);
  const grid = await measure(tab);
  await tab.press(middleOf(grid, violin, 24));
  for (let bar = 24.2; bar < 27.1; bar += 0.2) {
    await tab.dragTo(middleOf(grid, violin, bar));
    assert.deepEqual(await selected(tab), ["Violin", 24, Math.round(bar)]);
  }

  await tab.release(middleOf(grid, violin, 27));
  assert.deepEqual(await selected(tab), ["Violin", 24, 27]);
}));

test("a shaky click that does away with the scroll bar sets just that bar", () => withTab(async tab => {
  const expected = await levels(tab);
  expected[violin][53] = "rest";
  await tab.resize(1920, 950);
  await tab.click(middleOf(await measure(tab), horn, 31));
  await shakyClick(tab, middleOf(await measure(tab), violin, 54));
  await tab.type("0");
  assert.deepEqual(await levels(tab), expected);
}));

// The rest of these hold the chart to one rule: it stays where it is, and what's selected is the
// block from the bar that was pressed to the bar that's under the pointer.
async function checkDrag(tab, cells, where) {
  const grid = await measure(tab);
  const [[firstRow, firstBar]] = cells;
  await tab.press(middleOf(grid, firstRow, firstBar));
  for (const [row, bar] of cells) {
    const point = middleOf(grid, row, bar);
    await tab.dragTo({ ...point, x: point.x + 1 });
    const who = row === firstRow ? players[row] : `${Math.abs(row - firstRow) + 1} players`;
    const message = `${where}, along ${JSON.stringify(cells)}`;
    assert.deepEqual(await selected(tab), [who, Math.min(firstBar, bar), Math.max(firstBar, bar)], message);
    assert.deepEqual(await measure(tab), grid, message);
  }

  await tab.release(middleOf(grid, ...cells.at(-1)));
  assert.deepEqual(await measure(tab), grid, `${where}, once the button is let go`);
}

// The rows and bars whose middles the pointer can reach.
async function cellsInSight(tab) {
  const grid = await measure(tab);
  const cells = players.flatMap((_, row) => Array.from({ length: 56 }, (_, at) => [row, at + 1]));
  const inSight = await tab.run(
    points => points.map(({ x, y }) => Boolean(document.elementFromPoint(x, y)?.closest("#grid"))),
    cells.map(cell => middleOf(grid, ...cell)),
  );
  return cells.filter((_, at) => inSight[at]);
}

test("any click or drag selects what it points at, in any window, however it's scrolled", () => withTab(async tab => {
  let seed = 1;
  const below = count => (seed = seed * 48271 % 2147483647) % count;
  for (const [width, height] of [[1920, 950], [1536, 730], [1440, 790], [1100, 1000], [900, 1250], [700, 1900], [390, 800]]) {
    await tab.resize(width, height);
    for (let round = 0; round < 12; round++) {
      // The page starts out as long as some other part makes it.
      await scrollTo(tab, 0);
      const starts = await cellsInSight(tab);
      await tab.click(middleOf(await measure(tab), ...starts[below(starts.length)]));
      const top = [0, 120, 300][round % 3];
      await scrollTo(tab, top);
      const cells = await cellsInSight(tab);
      const path = Array.from({ length: 1 + below(4) }, () => cells[below(cells.length)]);
      await checkDrag(tab, path, `at ${width} × ${height}, scrolled by up to ${top}`);
    }
  }
}));

test("a drag selects what it points at when the tools only just fit on one line", () => withTab(async tab => {
  await tab.resize(950, 800);
  await tab.click(middleOf(await measure(tab), horn, 1));
  const toolsHeight = () => tab.run(() => document.querySelector(".tools").offsetHeight);
  const oneLine = await toolsHeight();
  let [tooNarrow, enough] = [500, 950];
  while (enough - tooNarrow > 1) {
    const width = (tooNarrow + enough) >> 1;
    await tab.resize(width, 800);
    if (await toolsHeight() === oneLine) enough = width; else tooNarrow = width;
  }

  await tab.resize(enough, 800);
  for (const [row, bar] of [[violin, 11], [7, 24], [cello, 40]]) await checkDrag(tab, [[row, bar], [0, 1]], `at ${enough} × 800`);
}));

test("a click or tap that leaves a typed bar number selects its own bar, in a chart that scrolls sideways", () => withTab(async tab => {
  await tab.resize(1536, 730);
  await tab.addBarsAtTheEnd(200);
  for (const field of ["From bar", "To bar"]) {
    for (const typed of ["2", "30", "200"]) {
      for (const bar of [30, 50]) {
        for (const isTap of [false, true]) {
          await tab.run(() => chart.scrollTo(100, 0));
          await tab.click(middleOf(await measure(tab), horn, 30));
          await tab.typeIn(field, typed);
          const where = `after ${typed} in ${field}, at bar ${bar}`;
          if (isTap) await tab.tap(middleOf(await measure(tab), violin, bar));
          else await checkDrag(tab, [[violin, bar]], where);
          assert.deepEqual(await selected(tab), ["Violin", bar, bar], where);
        }
      }
    }
  }
}));

test("a click or tap selects its own bar when the number that it takes shortens the page", () => withTab(async tab => {
  await tab.resize(1536, 730);
  for (const isTap of [false, true]) {
    await scrollTo(tab, 0);
    await tab.click(middleOf(await measure(tab), cello, 1));
    await tab.typeIn("From bar", "47");
    await scrollTo(tab, 9999);
    if (isTap) await tab.tap(middleOf(await measure(tab), violin, 24));
    else await checkDrag(tab, [[violin, 24]], "after 47 in From bar");
    assert.deepEqual(await selected(tab), ["Violin", 24, 24]);
  }
}));

test("a click at the very edge of a bar doesn't slip into the next", () => withTab(async tab => {
  await tab.resize(1536, 730);
  const grid = await measure(tab);
  const middle = middleOf(grid, violin, 24);
  for (const [across, down] of [[1, 0], [-1, 0], [0, 1], [0, -1], [1, 1]]) {
    const edge = { x: middle.x + across * (grid.bar / 2 - 1), y: middle.y + down * (grid.lane / 2 - 1) };
    const slipped = { x: edge.x + 2 * across, y: edge.y + 2 * down };
    await tab.press(edge);
    await tab.dragTo(slipped);
    await tab.release(slipped);
    assert.deepEqual(await selected(tab), ["Violin", 24, 24]);
  }
}));

test("turning the wheel during a drag reaches the bars that come under the pointer", () => withTab(async tab => {
  await tab.resize(1536, 730);
  await tab.addBarsAtTheEnd(200);
  await tab.run(() => chart.scrollTo(0, 0));
  const grid = await measure(tab);
  const point = middleOf(grid, violin, 24);
  await tab.press(point);
  await tab.send("Input.dispatchMouseEvent", { type: "mouseWheel", ...point, buttons: 1, deltaX: 10 * grid.bar, deltaY: 0 });
  while ((await measure(tab)).x > grid.x - 10 * grid.bar) await tab.settle();
  await tab.dragTo({ ...point, x: point.x + 1 });
  await tab.release(point);
  assert.deepEqual(await selected(tab), ["Violin", 24, 34]);
}));
