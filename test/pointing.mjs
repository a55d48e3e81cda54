#!/usr/bin/env node
// Clicks and drags in the chart with a mouse that stays where it is in the window, and with scroll
// bars that take up room. A page test has neither.
import assert from "node:assert/strict";
import { test } from "node:test";
import { withTab } from "./support/chromium.mjs";

const [horn, violin, cello] = [5, 10, 11];
const players = 12, rulerLanes = 2;

// Where the grid is in the window, and the size of one bar of one player.
function measure(tab) {
  return tab.run(lanes => {
    const { x, y, width, height } = grid.getBoundingClientRect();
    return { x, y, bar: width / chart.style.getPropertyValue("--bars"), lane: height / lanes };
  }, rulerLanes + players);
}

function middleOf(grid, row, bar) {
  return { x: grid.x + (bar - 0.5) * grid.bar, y: grid.y + (rulerLanes + row + 0.5) * grid.lane };
}

// Who is selected, and the first and last bars.
function selected(tab) {
  return tab.run(() => [
    document.querySelector(".selected-players").textContent,
    ...["From bar", "To bar"].map(label => Number(document.querySelector(`[aria-label="${label}"]`).value)),
  ]);
}

// Each player's dynamic in each bar, as the chart draws them.
function levels(tab) {
  return tab.run(() => [...document.querySelectorAll(".lane.ruled")].map(lane => {
    const line = Array(56).fill("rest");
    for (const run of lane.querySelectorAll(".run")) {
      const [from, count] = ["--from", "--count"].map(name => Number(run.style.getPropertyValue(name)));
      line.fill(run.textContent, from, from + count);
    }

    return line;
  }));
}

// Scrolls whichever holds the chart, its pane or the whole page.
async function scrollTo(tab, top) {
  await tab.run(top => (chart.closest(".pane") ?? document.scrollingElement).scrollTo(0, top), top);
  await tab.settle();
}

async function shakyClick(tab, point) {
  const moved = { ...point, x: point.x + 1 };
  await tab.press(point);
  await tab.dragTo(moved);
  await tab.release(moved);
}

async function scrollDownTheCellosPart(tab) {
  await tab.resize(1536, 730);
  await tab.click(middleOf(await measure(tab), cello, 1));
  await scrollTo(tab, 9999);
}

test("a shaky click on a page that's scrolled sets just that bar", () => withTab(async tab => {
  const expected = await levels(tab);
  expected[violin][23] = "mf";
  await scrollDownTheCellosPart(tab);
  await shakyClick(tab, middleOf(await measure(tab), violin, 24));
  await tab.type("4");
  assert.deepEqual(await levels(tab), expected);
}));

test("a level drag on a page that's scrolled stays with its player", () => withTab(async tab => {
  await scrollDownTheCellosPart(tab);
  const grid = await measure(tab);
  await tab.press(middleOf(grid, violin, 24));
  for (let bar = 24.2; bar < 27.1; bar += 0.2) {
    await tab.dragTo(middleOf(grid, violin, bar));
    assert.deepEqual(await selected(tab), ["Violin", 24, Math.round(bar)]);
  }

  await tab.release(middleOf(grid, violin, 27));
  assert.deepEqual(await selected(tab), ["Violin", 24, 27]);
}));

test("a shaky click that does away with the scroll bar sets just that bar", () => withTab(async tab => {
  const expected = await levels(tab);
  expected[violin][53] = "rest";
  await tab.resize(1920, 950);
  await tab.click(middleOf(await measure(tab), horn, 31));
  await shakyClick(tab, middleOf(await measure(tab), violin, 54));
  await tab.type("0");
  assert.deepEqual(await levels(tab), expected);
}));
