// Opens a built site in Chromium. Page tests have simulated time and no real workers, so only this
// shows what the page costs.
import { spawn } from "node:child_process";
import { once } from "node:events";
import { existsSync, mkdtempSync, readFileSync } from "node:fs";
import { rm } from "node:fs/promises";
import { createServer } from "node:http";
import { tmpdir } from "node:os";
import { extname, join } from "node:path";
import { setTimeout as sleep } from "node:timers/promises";

const types = { ".html": "text/html", ".js": "text/javascript", ".css": "text/css" };

async function serve(site, hasWorkers) {
  const server = createServer((request, response) => {
    const { pathname } = new URL(request.url, "http://127.0.0.1");
    const file = join(site, pathname === "/" ? "index.html" : pathname);
    const isRefused = !hasWorkers && request.headers["sec-fetch-dest"] === "worker";
    if (isRefused || !existsSync(file)) return response.writeHead(404).end();
    response.writeHead(200, { "content-type": types[extname(file)] ?? "text/plain" });
    response.end(readFileSync(file));
  });
  await once(server.listen(0, "127.0.0.1"), "listening");
  return server;
}

// Returns a function that sends one command of the DevTools protocol, and gives its result.
function connect(chromium) {
  const waiting = new Map();
  let sent = 0, unread = "";
  chromium.stdio[4].setEncoding("utf8").on("data", (text) => {
    const messages = (unread + text).split("\0");
    unread = messages.pop();
    for (const message of messages.map((it) => JSON.parse(it))) waiting.get(message.id)?.(message);
  });
  return (method, params, sessionId) =>
    new Promise((resolve, reject) => {
      waiting.set(++sent, ({ result, error }) => (error ? reject(Error(error.message)) : resolve(result)));
      chromium.stdio[3].write(JSON.stringify({ id: sent, method, params, sessionId }) + "\0");
    });
}

// This runs in the page, before its own script.
function prepare({ trial, cases }) {
  if (trial) localStorage.setItem("trial", JSON.stringify(trial));
  if (cases) localStorage.setItem("cases", JSON.stringify({ cases }));
  window.freezes = [];
  new PerformanceObserver((list) => freezes.push(...list.getEntries().map((it) => it.duration)))
    .observe({ type: "longtask" });
}

function pageOf(evaluate, picture, pressKey) {
  const texts = (selector) =>
    evaluate((it) => [...document.querySelectorAll(it)].map((found) => found.textContent.trim()), selector);

  async function until(seconds, what, condition) {
    const deadline = Date.now() + seconds * 1000;
    while (!(await condition())) {
      if (Date.now() > deadline) throw Error(`waited ${seconds} s for ${what}`);
      await sleep(20);
    }
  }

  const press = (label) => {
    const button = [...document.querySelectorAll("button, [role=menuitem]")]
      .find((it) => (it.ariaLabel ?? it.textContent.trim()) === label);
    button?.click();
    return button !== undefined;
  };

  return {
    evaluate,
    // A PNG of a box in the window, in base 64.
    picture,
    // Takes a key's name and its code, such as "ArrowRight" and 39.
    pressKey,
    texts,
    until,
    click: (label) => until(10, `the button ${label}`, () => evaluate(press, label)),
    searched: (seconds) =>
      until(seconds, "the search and the map", () =>
        evaluate(() => !!document.querySelector(".tile") && !document.querySelector("[aria-busy=true]"))),
    // This needs the table of cases to be showing, and one of them to fail.
    advised: (seconds) =>
      until(seconds, "the fixes", async () => (await texts(".fixes[aria-busy=false]")).length > 0),
    // In milliseconds, since the last call. It's 0 if none was over 50.
    longestFreeze: () => evaluate(() => Math.round(Math.max(0, ...freezes.splice(0)))),
  };
}

// Opens the page on `trial`, or on its first example, and passes it to `steps`.
export async function withPage(site, { trial = null, cases = null, hasWorkers = true }, steps) {
  const server = await serve(site, hasWorkers);
  const profile = mkdtempSync(join(tmpdir(), "gestures-"));
  const flags = ["--headless", "--remote-debugging-pipe", "--window-size=1400,1000", `--user-data-dir=${profile}`];

  // Chromium won't start as root with its sandbox on.
  if (process.getuid?.() === 0) flags.push("--no-sandbox");
  const chromium = spawn(process.env.CHROME_PATH ?? "chromium", flags, {
    stdio: ["ignore", "ignore", "ignore", "pipe", "pipe"],
  });
  const exited = once(chromium, "exit");
  const send = connect(chromium);

  async function drive() {
    const { targetId } = await send("Target.createTarget", { url: "about:blank" });
    const { sessionId } = await send("Target.attachToTarget", { targetId, flatten: true });
    const call = (code, argument) => `(${code})(${JSON.stringify(argument)})`;
    await send("Page.enable", {}, sessionId);
    await send("Page.addScriptToEvaluateOnNewDocument", { source: call(prepare, { trial, cases }) }, sessionId);
    await send("Page.navigate", { url: `http://127.0.0.1:${server.address().port}/` }, sessionId);
    const evaluate = async (code, argument) => {
      const options = { expression: call(code, argument), returnByValue: true };
      return (await send("Runtime.evaluate", options, sessionId)).result.value;
    };
    const picture = async (box) =>
      (await send("Page.captureScreenshot", { clip: { ...box, scale: 1 } }, sessionId)).data;
    const pressKey = async (key, windowsVirtualKeyCode) => {
      for (const type of ["rawKeyDown", "keyUp"]) {
        await send("Input.dispatchKeyEvent", { type, key, windowsVirtualKeyCode }, sessionId);
      }
    };
    const page = pageOf(evaluate, picture, pressKey);
    await page.until(30, "the page", async () => (await page.texts(".verdict h2")).length > 0);
    await steps(page);
  }

  try {
    await Promise.race([drive(), exited.then(() => Promise.reject(Error("Chromium stopped")))]);
  } finally {
    // Unlike a signal, this ends its helper processes first, so they've stopped writing the profile.
    send("Browser.close");
    server.close();
    await exited;
    await rm(profile, { recursive: true, force: true, maxRetries: 10 });
  }
}
