// Drives the built site in Chromium, for what a page test can't do.
import { spawn } from "node:child_process";
import { once } from "node:events";
import { existsSync, mkdtempSync, readFileSync, rmSync } from "node:fs";
import { createServer } from "node:http";
import { tmpdir } from "node:os";
import { extname, join } from "node:path";
import { setTimeout as sleep } from "node:timers/promises";

const types = { ".html": "text/html", ".js": "text/javascript", ".css": "text/css" };

export const gameKey = "shy-snake";

export const pinned = name => readFileSync(`site/src/golden/${name}.json`, "utf8");

// Returns whether `condition` came true within a minute.
export async function becomesTrue(condition) {
  for (const end = Date.now() + 60_000; Date.now() < end; await sleep(100)) {
    if (await condition()) return true;
  }
  return false;
}

function serve(request, response) {
  const file = join(process.env.SITE, request.url === "/" ? "index.html" : request.url);
  response.setHeader("content-type", types[extname(file)] ?? "text/plain");
  response.end(existsSync(file) ? readFileSync(file) : "nothing");
}

// Returns a function that sends a DevTools command, and gives its answer.
function connect(browser) {
  const waiting = new Map();
  let unread = "", lastId = 0;
  browser.stdio[4].setEncoding("utf8").on("data", text => {
    const messages = (unread + text).split("\0");
    unread = messages.pop();
    for (const message of messages.map(it => JSON.parse(it))) waiting.get(message.id)?.(message);
  });

  return (method, params = {}, sessionId) => new Promise((resolve, reject) => {
    waiting.set(++lastId, it => it.error ? reject(Error(it.error.message)) : resolve(it.result));
    browser.stdio[3].write(JSON.stringify({ id: lastId, method, params, sessionId }) + "\0");
  });
}

class Tab {
  constructor(toBrowser, session, address) {
    Object.assign(this, { toBrowser, session, address });
  }

  send(method, params) { return this.toBrowser(method, params, this.session); }

  // Calls a function in the page.
  async run(code, ...values) {
    const expression = `(${code})(...${JSON.stringify(values)})`;
    const answer =
      await this.send("Runtime.evaluate", { expression, awaitPromise: true, returnByValue: true });
    if (answer.exceptionDetails) throw Error(answer.exceptionDetails.exception.description);
    return answer.result.value;
  }

  text() { return this.run(() => document.body?.innerText ?? ""); }

  savedGame() { return this.run(key => JSON.parse(localStorage[key]), gameKey); }

  async waitFor(words) {
    if (await becomesTrue(async () => (await this.text()).includes(words))) return;
    throw Error(`The page never said "${words}". It says:\n${await this.text()}`);
  }

  async visit(path, words) {
    await this.send("Page.navigate", { url: this.address + path });
    await this.waitFor(words);
  }

  // Opens the page with just this in its store, and waits for it to say some words.
  async open(stored, words) {
    await this.visit("/nothing", "nothing");
    await this.run(stored => {
      localStorage.clear();
      Object.assign(localStorage, stored);
    }, stored);
    await this.visit("/", words);
  }

  async reload(words) {
    await this.visit("/nothing", "nothing");
    await this.visit("/", words);
  }

  click(label) {
    return this.run(label => {
      const controls = [...document.querySelectorAll("button, label")];
      controls.find(it => (it.ariaLabel ?? it.textContent.trim()) === label).click();
      return new Promise(requestAnimationFrame);
    }, label);
  }
}

// Gives `steps` a tab in a new browser. `screen` is for Emulation.setDeviceMetricsOverride.
export async function inChromium(screen, steps) {
  const server = createServer(serve).listen(0, "127.0.0.1");
  await once(server, "listening");
  const profile = mkdtempSync(join(tmpdir(), "shy-snake-"));
  const flags = [
    "--headless",
    "--remote-debugging-pipe",
    `--user-data-dir=${profile}`,
    // Otherwise Chromium quits once its graphics have restarted a few times.
    "--disable-gpu-process-crash-limit",
  ];

  // Chromium won't start its sandbox as root.
  if (process.getuid() === 0) flags.push("--no-sandbox");
  const browser = spawn(process.env.CHROME_PATH ?? process.env.CHROME ?? "chromium", flags, {
    stdio: ["ignore", "ignore", "ignore", "pipe", "pipe"],
    timeout: 300_000,
  });
  const exited = once(browser, "exit").finally(() => server.close());
  const send = connect(browser);
  try {
    const { targetId } = await send("Target.createTarget", { url: "about:blank" });
    const { sessionId } = await send("Target.attachToTarget", { targetId, flatten: true });
    const tab = new Tab(send, sessionId, `http://127.0.0.1:${server.address().port}`);
    await tab.send("Emulation.setDeviceMetricsOverride", screen);
    await steps(tab);
  } finally {
    send("Browser.close");
    await exited;
    rmSync(profile, { recursive: true, force: true, maxRetries: 10 });
  }
}
