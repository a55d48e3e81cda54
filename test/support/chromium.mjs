// Drives the built site in a real Chromium, for what a page test can't show.
import { spawn, spawnSync } from "node:child_process";
import { once } from "node:events";
import fs from "node:fs";
import http from "node:http";
import os from "node:os";
import path from "node:path";

// Calls `use` with a tab that shows the sample, and then closes the browser.
export async function withTab(use) {
  const chromium = process.env.CHROME ?? process.env.CHROME_PATH ?? "chromium";
  if (spawnSync(chromium, ["--version"]).error) {
    return fs.writeFileSync(process.env.SKIP_FILE, "Chromium wasn't found.");
  }

  const server = serveSite();
  await once(server, "listening");
  const profile = fs.mkdtempSync(path.join(os.tmpdir(), "cue-desk-"));
  const browser = spawn(
    chromium,
    ["--headless", "--no-sandbox", "--remote-debugging-pipe", `--user-data-dir=${profile}`],
    { stdio: ["ignore", "ignore", "ignore", "pipe", "pipe"], timeout: 180_000 },
  );
  const closed = once(browser, "close").then(() => server.close());
  const send = connect(browser);
  try {
    const { targetId } = await send("Target.createTarget", { url: "about:blank" });
    const { sessionId } = await send("Target.attachToTarget", { targetId, flatten: true });
    const tab = new Tab((method, params) => send(method, params, sessionId));
    await tab.send("Page.navigate", { url: `http://127.0.0.1:${server.address().port}/` });
    await tab.run(async () => {
      while (!document.querySelector("#grid")) await new Promise(resolve => setTimeout(resolve, 50));
    });
    await tab.settle();
    await use(tab);
  } finally {
    send("Browser.close");
    await closed;
    fs.rmSync(profile, { recursive: true, force: true, maxRetries: 5 });
  }
}

class Tab {
  constructor(send) { this.send = send; }

  // Runs a function in the page, and gives its result.
  async run(work, ...values) {
    const expression = `(${work})(...${JSON.stringify(values)})`;
    const reply = await this.send("Runtime.evaluate", { expression, awaitPromise: true, returnByValue: true });
    if (reply.exceptionDetails) throw new Error(reply.result.description);
    return reply.result.value;
  }

  // Waits until what has been done so far is drawn.
  settle() {
    return this.run(() => new Promise(resolve => requestAnimationFrame(() => setTimeout(resolve))));
  }

  async resize(width, height) {
    await this.send("Emulation.setDeviceMetricsOverride", { width, height, deviceScaleFactor: 1, mobile: false });

    // The page takes a few frames to change to its other layout.
    for (let frame = 0; frame < 5; frame++) await this.settle();
  }

  // These points are in the window, so they stay put if the page moves.
  press(point) { return this.#mouse("mousePressed", point, 1); }
  dragTo(point) { return this.#mouse("mouseMoved", point, 1); }
  release(point) { return this.#mouse("mouseReleased", point, 0); }

  async click(point) {
    await this.press(point);
    await this.release(point);
  }

  async tap(point) {
    await this.send("Input.dispatchTouchEvent", { type: "touchStart", touchPoints: [point] });
    await this.send("Input.dispatchTouchEvent", { type: "touchEnd", touchPoints: [] });
    await this.settle();
  }

  async #mouse(type, { x, y }, buttons) {
    await this.send("Input.dispatchMouseEvent", { type, x, y, buttons, button: "left", clickCount: 1 });
    await this.settle();
  }

  // Types over what's in the field that has this label, and stays in it.
  async typeIn(label, text) {
    await this.run(label => {
      const field = document.querySelector(`[aria-label="${label}"]`);
      field.focus();
      field.select();
    }, label);
    await this.type(text);
  }

  // The same, all at once, as a paste or an input method would.
  async fillIn(label, text) {
    await this.typeIn(label, "");
    await this.send("Input.insertText", { text });
    await this.settle();
  }

  // Clicks the button or the label that has these words.
  async choose(words) {
    await this.run(async words => {
      const find = () => [...document.querySelectorAll("button, label")].find(it => it.textContent.trim() === words);
      while (!find()) await new Promise(resolve => setTimeout(resolve, 50));
      find().click();
    }, words);
    await this.settle();
  }

  async addBarsAtTheEnd(count) {
    await this.choose("Add or cut bars");
    await this.choose("Silent bars to add");
    await this.run(() => document.activeElement.select());
    await this.type(`${count}`);
    await this.choose("At the end");
  }

  async type(text) {
    for (const key of text) {
      await this.send("Input.dispatchKeyEvent", { type: "keyDown", key, text: key });
      await this.send("Input.dispatchKeyEvent", { type: "keyUp", key });
    }

    await this.settle();
  }
}

function serveSite() {
  const types = { ".html": "text/html", ".js": "text/javascript", ".css": "text/css" };
  return http.createServer((request, response) => {
    const file = path.join(process.env.SITE, request.url === "/" ? "index.html" : request.url);
    if (!fs.existsSync(file)) return response.writeHead(404).end();
    response.setHeader("content-type", types[path.extname(file)] ?? "application/octet-stream");
    response.end(fs.readFileSync(file));
  }).listen(0, "127.0.0.1");
}

// Returns a function that sends one command of the DevTools protocol, and gives its result.
function connect(browser) {
  const waiting = [];
  let unread = "";
  browser.stdio[4].setEncoding("utf8").on("data", text => {
    const messages = (unread + text).split("\0");
    unread = messages.pop();
    for (const reply of messages.map(JSON.parse)) waiting[reply.id]?.(reply);
  });

  return (method, params, sessionId) => new Promise((resolve, reject) => {
    const id = waiting.push(reply => reply.error ? reject(new Error(reply.error.message)) : resolve(reply.result)) - 1;
    browser.stdio[3].write(JSON.stringify({ id, method, params, sessionId }) + "\0");
  });
}
