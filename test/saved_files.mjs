#!/usr/bin/env node
// A page test's downloads always arrive. So this has Chromium save them to a real folder, which
// refuses some names.
import assert from "node:assert/strict";
import fs from "node:fs";
import os from "node:os";
import path from "node:path";
import { test } from "node:test";
import { setTimeout } from "node:timers/promises";
import { withTab } from "./support/chromium.mjs";

// Calls `use` with a tab, and a function that waits for the next file to arrive.
async function withDownloads(use) {
  const folder = fs.mkdtempSync(path.join(os.tmpdir(), "saved-files-"));
  const nextFile = async () => {
    for (let tries = 0; tries < 200; tries++) {
      await setTimeout(50);
      const names = fs.readdirSync(folder);
      if (names.length !== 1 || !names[0].endsWith("json")) continue;
      const text = fs.readFileSync(path.join(folder, names[0]), "utf8");
      fs.rmSync(path.join(folder, names[0]));
      return { name: names[0], text };
    }

    assert.fail(`one file should arrive, and the folder has [${fs.readdirSync(folder)}]`);
  };

  try {
    await withTab(async tab => {
      await tab.send("Browser.setDownloadBehavior", { behavior: "allow", downloadPath: folder });
      await use(tab, nextFile);
    });
  } finally {
    fs.rmSync(folder, { recursive: true, force: true });
  }
}

const titleOnPage = tab => tab.run(() => document.querySelector("[aria-label=Title]").value);

async function open(tab, file) {
  await tab.run(text => {
    const chosen = new DataTransfer();
    chosen.items.add(new File([text], "show.json"));
    const field = document.querySelector("input[type=file]");
    field.files = chosen.files;
    field.dispatchEvent(new Event("change", { bubbles: true }));
  }, file.text);
  while (await titleOnPage(tab) === "New show") await tab.settle();
}

test("the sample's file is named by its title", () => withDownloads(async (tab, nextFile) => {
  await tab.choose("Save");
  assert.equal((await nextFile()).name, "No. 7, The Lighthouse Keeper.json");
}));

test("a show with a long title is saved before it's replaced", () => withDownloads(async (tab, nextFile) => {
  for (const title of ["a".repeat(260), "灯".repeat(90), "ж".repeat(130), "🎻".repeat(70)]) {
    await tab.fillIn("Title", title);
    for (const words of ["New", "Blank show", "Save and go on"]) await tab.choose(words);
    await open(tab, await nextFile());
    assert.equal(await titleOnPage(tab), title);
  }
}));

test("whatever its title, Save gives a file that has it whole", () => withDownloads(async (tab, nextFile) => {
  const pieces = ["a", "é", "e\u0301", "한", "灯", "🎻", "👩‍👩‍👧", "ﷺ", "İ", ".", "../", "\\", ":", '"', "%2F", "%", "~", "\u202e", "a b", "CON"];
  const titles = pieces.flatMap((piece, at) => [piece, "x".repeat(at % 4) + piece.repeat(at % 2 ? 250 : 3000)]);
  for (const title of titles) {
    await tab.fillIn("Title", title);
    await tab.choose("Save");
    const file = await nextFile();
    assert.equal(JSON.parse(file.text).title, title);

    // Chromium drops the dots that a name begins with.
    assert.match(file.name, /^\.+$/.test(title) ? /^json$/ : /\.json$/);
  }
}));
