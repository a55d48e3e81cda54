#!/usr/bin/env node
// Reads long tempos, marks and names back from the parts, on paper and on screen. A page test sees an element's
// whole text even when its end is cut off.
import assert from "node:assert/strict";
import { test } from "node:test";
import { withTab } from "./support/chromium.mjs";
import { papers, printPages } from "./support/pdf.mjs";

const vamp = "Safety vamp - on cue: “I never saw the light go out, not once in all those years, and I never will, so help me”, then go on in tempo";
const withoutSpaces = text => text.replaceAll(/\s/g, "");

async function setAtBar(tab, bar, label, text) {
  await tab.fillIn("From bar", `${bar}`);
  await tab.fillIn(label, text);
}

// This runs in the page. It lists the words in the parts on show that are cut off, that leave their
// measure or that cover something, and any staff that's out of line with its neighbor.
function findFaults() {
  const faults = [];
  const overlap = (a, b) => Math.min(a.right, b.right) - Math.max(a.left, b.left) > 1
    && Math.min(a.bottom, b.bottom) - Math.max(a.top, b.top) > 2.5;
  for (const measure of document.querySelectorAll(".measure")) {
    if (!measure.checkVisibility()) continue;
    const [box, sheet] = [measure, measure.closest(".sheet")].map(it => it.getBoundingClientRect());
    const staff = measure.querySelector(".staff").getBoundingClientRect();
    const covered = [staff];
    for (const label of measure.querySelectorAll(":is(.landmarks, .above, .below) > *")) {
      const range = document.createRange();
      range.selectNodeContents(label);
      const [words, row] = [range, label.parentElement].map(it => it.getBoundingClientRect());
      const isWhole = words.left > sheet.left - 1 && words.right < Math.min(box.right, sheet.right) + 1
        && words.top > row.top - 2.5 && words.bottom < row.bottom + 2.5;
      if (!isWhole) faults.push(`${label.className} is cut off in ${measure.ariaLabel}`);
      if (covered.some(other => overlap(words, other))) faults.push(`${label.className} covers something in ${measure.ariaLabel}`);
      covered.push(words);
    }

    const before = measure.previousElementSibling?.querySelector(".staff").getBoundingClientRect();
    if (before && before.left < staff.left && before.top !== staff.top) faults.push(`${measure.ariaLabel} is out of line`);
  }

  return faults;
}

async function checkOnScreen(tab, tempo) {
  assert.ok(await tab.run(tempo => [...document.querySelectorAll(".stand .tempo")].some(it => it.textContent === tempo), tempo));
  assert.deepEqual(await tab.run(findFaults), []);
}

// Chromium leaves out of a PDF the letters that are cut off.
async function checkOnPaper(tab, paper, tempo) {
  const parts = new Map();
  for (const { texts: [name, , ...rest] } of await printPages(tab, paper)) {
    assert.ok(rest.every(it => it.y + it.size < name.y), `a page for ${name.text} is clear of its heading`);
    parts.set(name.text, (parts.get(name.text) ?? "") + withoutSpaces(rest.map(it => it.text).join("")));
  }

  assert.equal(parts.size, 12);
  for (const [name, text] of parts) {
    assert.ok(text.includes(withoutSpaces(tempo)), `the part for ${name} has the whole tempo`);
    assert.ok(text.endsWith("=56bars"), `the part for ${name} adds up`);
  }
}

for (const [name, tempo] of [["a line of dialogue", vamp], ["300 letters with no spaces", "abcdeghjkmnopqrsuvwy".repeat(15)]]) {
  for (const where of ["on screen", "on paper"]) {
    test(`a tempo that has ${name} shows whole ${where}`, () => withTab(async tab => {
      await tab.resize(1280, 800);
      await setAtBar(tab, 39, "Tempo change", tempo);
      if (where === "on screen") await checkOnScreen(tab, tempo); else await checkOnPaper(tab, papers.Letter, tempo);
    }));
  }
}

// No two stretches of these words are alike, so a line that's lost can't be mistaken for another.
const counting = size => Array.from({ length: size }, (_, at) => `w${at}`).join(" ").slice(0, size).trim();

test("no words in a part are cut off or cover anything, whatever their length", () => withTab(async tab => {
  // Mara is the source of most cues.
  await tab.choose("Players");
  await tab.fillIn("Name", counting(170));
  await tab.choose("Close");
  for (const [at, size] of [1, 20, 45, 70, 110, 125, 260, 900].entries()) {
    const [spaced, solid] = [counting(size), withoutSpaces(counting(size))];

    // These are the first bar, the start of a long rest, a cued bar, and the last bar.
    await setAtBar(tab, 1, "Tempo change", spaced);
    await setAtBar(tab, 17, "Tempo change", solid);
    await setAtBar(tab, 43, "Tempo change", `${spaced} ${"🎻灯".repeat(at)}`);
    await setAtBar(tab, 56, "Tempo change", solid.toUpperCase());
    await setAtBar(tab, 17, "Rehearsal mark", at % 2 ? solid : "B");
    await setAtBar(tab, 37, "Rehearsal mark", spaced);
    for (const width of [360, 1000, 1920]) {
      await tab.resize(width, 800);
      await checkOnScreen(tab, solid);
    }

    await tab.resize(700, 800);
    await tab.send("Emulation.setEmulatedMedia", { media: "print" });
    await tab.run(() => dispatchEvent(new Event("beforeprint")));
    await tab.settle();
    assert.equal(await tab.run(() => document.querySelectorAll(".printout .sheet").length), 12);
    assert.deepEqual(await tab.run(findFaults), []);
    await tab.run(() => dispatchEvent(new Event("afterprint")));
    await tab.send("Emulation.setEmulatedMedia", { media: "" });
  }
}));

test("a tempo is printed whole after a long mark, and when it's longer than a page", () => withTab(async tab => {
  await setAtBar(tab, 39, "Rehearsal mark", counting(150).toUpperCase());
  for (const size of [30, 2000, 9000]) {
    await setAtBar(tab, 39, "Tempo change", counting(size));
    for (const paper of Object.values(papers)) await checkOnPaper(tab, paper, counting(size));
  }
}));
