#!/usr/bin/env node
// A page test's printout isn't split into sheets. So this has Chromium print the built site to a
// PDF, and reads back what's written on each page.
import assert from "node:assert/strict";
import { withTab } from "./support/chromium.mjs";
import { papers, printPages } from "./support/pdf.mjs";
import { players } from "./support/sample.mjs";

const title = "No. 7, The Lighthouse Keeper";

function check(pages) {
  const names = pages.map(page => page.texts[0].text);
  assert.deepEqual(names.filter((name, at) => name !== names[at - 1]), players);
  assert.ok(names.filter(name => name === "Oboe").length > 3, "the oboe's part has several pages");
  for (const [at, { texts: [name, heading, ...rest], lines }] of pages.entries()) {
    assert.equal(heading.text, title, `page ${at + 1} has the title`);
    const top = Math.max(...rest.map(it => it.y + it.size), ...lines.map(it => it.y));
    assert.ok(top < Math.min(name.y, heading.y) - name.size / 4, `page ${at + 1} has room for its heading`);

    // A part ends with its tally, and the next one begins on a page of its own.
    const isLast = names[at + 1] !== name.text;
    assert.equal(rest.filter(it => it.text.endsWith(" bars")).length, isLast ? 1 : 0);
    assert.equal(rest.at(-1).text === "656 bars", isLast);
  }

  const numbers = pages.filter((_, at) => names[at] === "Oboe").flatMap(page => page.texts).map(it => Number(it.text));
  assert.deepEqual(numbers.filter(number => number > 56), Array.from({ length: 600 }, (_, at) => at + 57));
}

await withTab(async tab => {
  // The oboe is selected, so it plays in the new bars.
  await tab.addBarsAtTheEnd(600);
  await tab.choose("mf");
  for (const [paper, size] of Object.entries(papers)) {
    const pages = await printPages(tab, size);
    console.log(`${paper}: ${pages.length} pages`);
    check(pages);
  }
});
