#!/usr/bin/env node
// A page test's printout isn't split into sheets. So this has Chromium print the built site to a
// PDF, and reads back what's written on each page. Set KEEP_PDF to a file's name to look at it.
import assert from "node:assert/strict";
import { spawn, spawnSync } from "node:child_process";
import { once } from "node:events";
import fs from "node:fs";
import http from "node:http";
import os from "node:os";
import path from "node:path";
import zlib from "node:zlib";

const title = "No. 7, The Lighthouse Keeper";
const players = "Mara Tobias Flute Oboe Clarinet Horn Trumpet Trombone Drums Piano Violin Cello";
const papers = { "Letter": [8.5, 11], "A5 on its side": [8.27, 5.83] };

// This runs in the page. It adds 600 bars at the end, in which the oboe plays mf.
async function lengthenTheOboe() {
  const find = async name => {
    for (;;) {
      await new Promise(resolve => setTimeout(resolve, 100));
      const found = [...document.querySelectorAll("button, label")].find(it => it.textContent.trim() === name);
      if (found) return found;
    }
  };

  (await find("Add or cut bars")).click();
  const count = (await find("Silent bars to add")).control;
  count.value = "600";
  count.dispatchEvent(new Event("input", { bubbles: true }));
  (await find("At the end")).click();
  (await find("mf")).click();
  await find("mf");
}

function serveSite() {
  const types = { ".html": "text/html", ".js": "text/javascript", ".css": "text/css" };
  return http.createServer((request, response) => {
    const file = path.join(process.env.SITE, request.url === "/" ? "index.html" : request.url);
    if (!fs.existsSync(file)) return response.writeHead(404).end();
    response.setHeader("content-type", types[path.extname(file)] ?? "application/octet-stream");
    response.end(fs.readFileSync(file));
  }).listen(0, "127.0.0.1");
}

// Returns a function that sends one command of the DevTools protocol, and gives its result.
function connect(browser) {
  const waiting = [];
  let unread = "";
  browser.stdio[4].setEncoding("utf8").on("data", text => {
    const messages = (unread + text).split("\0");
    unread = messages.pop();
    for (const reply of messages.map(JSON.parse)) waiting[reply.id]?.(reply);
  });

  return (method, params, sessionId) => new Promise((resolve, reject) => {
    const id = waiting.push(reply => reply.error ? reject(new Error(reply.error.message)) : resolve(reply.result)) - 1;
    browser.stdio[3].write(JSON.stringify({ id, method, params, sessionId }) + "\0");
  });
}

// Gives each page's pieces of text, and the ends of its straight lines, which include the staves'.
// `y` is the height above the foot of the page. This only reads PDFs as Chromium writes them.
function readPages(pdf) {
  const objects = new Map([...pdf.matchAll(/^(\d+) 0 obj\n(.*?)\nendobj$/gms)].map(it => [it[1], it[2]]));
  const streamOf = (object, key) => {
    const body = objects.get(object.match(`/${key} (\\d+)`)[1]).match(/stream\n(.*)\nendstream/s)[1];
    return zlib.inflateSync(Buffer.from(body, "latin1")).toString("latin1");
  };

  return [...objects.values()].filter(it => it.startsWith("<</Type /Page\n")).map(page => {
    const fonts = new Map([...page.matchAll(/(\/F\d+) (\d+) 0 R/g)]
      .map(([, name, id]) => [name, readLetters(streamOf(objects.get(id), "ToUnicode"))]));
    const texts = [], lines = [], saved = [];
    let scale = 1, offset = 0, letters, size;
    for (const words of streamOf(page, "Contents").split("\n").map(line => line.split(" "))) {
      const height = y => offset + scale * y;
      switch (words.at(-1)) {
        case "q": saved.push([scale, offset]); break;
        case "Q": [scale, offset] = saved.pop(); break;
        case "cm": [scale, offset] = [scale * words[3], height(words[5])]; break;
        case "l": lines.push({ y: height(words[1]) }); break;
        case "Tf": [letters, size] = [fonts.get(words[0]), Math.abs(scale * words[1])]; break;
        case "Tm": texts.push({ text: "", y: height(words[5]), size }); break;
        case "Tj": for (const code of words.at(-2).match(/\w{4}/g)) texts.at(-1).text += letters[parseInt(code, 16)];
      }
    }

    return { texts, lines };
  });
}

// A font numbers its glyphs, and has a table of the letters that they stand for.
function readLetters(table) {
  const letters = [];
  for (const row of table.split("endcodespacerange")[1].matchAll(/^<(\w+)> (?:<(\w+)> )?<(\w{4})>$/gm)) {
    const [first, last, letter] = [row[1], row[2] ?? row[1], row[3]].map(hex => parseInt(hex, 16));
    for (let code = first; code <= last; code++) letters[code] = String.fromCharCode(letter + code - first);
  }

  return letters;
}

function check(pages) {
  const names = pages.map(page => page.texts[0].text);
  assert.equal(names.filter((name, at) => name !== names[at - 1]).join(" "), players);
  assert.ok(names.filter(name => name === "Oboe").length > 3, "the oboe's part has several pages");
  for (const [at, { texts: [name, heading, ...rest], lines }] of pages.entries()) {
    assert.equal(heading.text, title, `page ${at + 1} has the title`);
    const top = Math.max(...rest.map(it => it.y + it.size), ...lines.map(it => it.y));
    assert.ok(top < Math.min(name.y, heading.y) - name.size / 4, `page ${at + 1} has room for its heading`);

    // A part ends with its tally, and the next one begins on a page of its own.
    const isLast = names[at + 1] !== name.text;
    assert.equal(rest.filter(it => it.text.endsWith(" bars")).length, isLast ? 1 : 0);
    assert.equal(rest.at(-1).text === "656 bars", isLast);
  }

  const numbers = pages.filter((_, at) => names[at] === "Oboe").flatMap(page => page.texts).map(it => Number(it.text));
  assert.deepEqual(numbers.filter(number => number > 56), Array.from({ length: 600 }, (_, at) => at + 57));
}

const chromium = process.env.CHROME ?? process.env.CHROME_PATH ?? "chromium";
if (spawnSync(chromium, ["--version"]).error) {
  fs.writeFileSync(process.env.SKIP_FILE, "Chromium wasn't found.");
  process.exit(0);
}

const server = serveSite();
await once(server, "listening");
const profile = fs.mkdtempSync(path.join(os.tmpdir(), "printed-pages-"));
const browser = spawn(
  chromium,
  ["--headless", "--no-sandbox", "--remote-debugging-pipe", `--user-data-dir=${profile}`],
  { stdio: ["ignore", "ignore", "ignore", "pipe", "pipe"], timeout: 180_000 },
);
const closed = once(browser, "close").then(() => server.close());
const send = connect(browser);
try {
  const { targetId } = await send("Target.createTarget", { url: "about:blank" });
  const { sessionId } = await send("Target.attachToTarget", { targetId, flatten: true });
  await send("Page.navigate", { url: `http://127.0.0.1:${server.address().port}/` }, sessionId);
  await send("Runtime.evaluate", { expression: `(${lengthenTheOboe})()`, awaitPromise: true }, sessionId);
  for (const [paper, [paperWidth, paperHeight]] of Object.entries(papers)) {
    const { data } = await send("Page.printToPDF", { paperWidth, paperHeight }, sessionId);
    if (process.env.KEEP_PDF) fs.writeFileSync(process.env.KEEP_PDF, data, "base64");
    const pages = readPages(Buffer.from(data, "base64").toString("latin1"));
    console.log(`${paper}: ${pages.length} pages`);
    check(pages);
  }
} finally {
  send("Browser.close");
  await closed;
  fs.rmSync(profile, { recursive: true, force: true, maxRetries: 5 });
}
