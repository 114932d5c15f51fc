// Drives the built page in a Chromium that runs in real time, for what a page test can't make happen.
import { spawn } from "node:child_process";
import { once } from "node:events";
import { mkdtemp, readFile, rm } from "node:fs/promises";
import { createServer } from "node:http";
import { tmpdir } from "node:os";
import { extname, join } from "node:path";
import { setTimeout as sleep } from "node:timers/promises";

const types = { ".html": "text/html", ".js": "text/javascript", ".svg": "image/svg+xml" };

async function serveFile(request, response) {
  const { pathname } = new URL(request.url, "http://127.0.0.1");
  const name = pathname == "/" ? "index.html" : pathname;
  const body = await readFile(join(process.env.SITE, name)).catch(() => null);
  response.writeHead(body ? 200 : 404, { "content-type": types[extname(name)] ?? "text/plain" });
  response.end(body);
}

// Returns a function that sends a command of the DevTools protocol, and waits for its answer.
function connect(chromium) {
  const waiting = new Map();
  let lastId = 0, unread = "";
  chromium.stdio[4].setEncoding("utf8").on("data", chunk => {
    const messages = (unread + chunk).split("\0");
    unread = messages.pop();
    for (const message of messages.map(text => JSON.parse(text))) waiting.get(message.id)?.(message);
  });
  return (method, params = {}, sessionId) => new Promise((resolve, reject) => {
    waiting.set(++lastId, ({ result, error }) =>
      error ? reject(new Error(`${method}: ${error.message}`)) : resolve(result));
    chromium.stdio[3].write(JSON.stringify({ id: lastId, method, params, sessionId }) + "\0");
  });
}

function tabOf(send, origin, touch) {
  const tab = {
    send,
    visit: address => send("Page.navigate", { url: `${origin}/${address}` }),

    // Runs a function in the page.
    async ask(question, ...values) {
      const expression = `(${question})(...${JSON.stringify(values)})`;
      const { result, exceptionDetails } =
        await send("Runtime.evaluate", { expression, awaitPromise: true, returnByValue: true });
      if (exceptionDetails) throw new Error(result.description);
      return result.value;
    },

    async until(question, ...values) {
      while (!await tab.ask(question, ...values)) await sleep(20);
    },

    text: selector => tab.ask(selector => document.querySelector(selector)?.textContent, selector),

    // Returns once the page has shown the kiln in its address, and takes presses.
    async untilShown() {
      await tab.until(() => document.querySelector("#kiln") && !document.querySelector(".waiting span"));
      await tab.ask(() => new Promise(resolve => requestAnimationFrame(() => setTimeout(resolve, 50))));
    },

    middleOf: selector => tab.ask(selector => {
      const box = document.querySelector(selector).getBoundingClientRect();
      return { x: box.x + box.width / 2, y: box.y + box.height / 2 };
    }, selector),

    // A tap's click comes a little after the finger is lifted.
    async liftFinger() {
      await send("Input.dispatchTouchEvent", { type: "touchEnd", touchPoints: [] });
      await sleep(200);
    },

    // A `timestamp` says when the press was made, in seconds since 1970. Without one, it's now.
    async press(selector, timestamp) {
      const at = await tab.middleOf(selector);
      if (touch) {
        await send("Input.dispatchTouchEvent", { type: "touchStart", touchPoints: [at], timestamp });
        await tab.liftFinger();
      } else {
        const click = { ...at, button: "left", clickCount: 1 };
        await send("Input.dispatchMouseEvent", { type: "mousePressed", ...click, timestamp });
        await send("Input.dispatchMouseEvent", { type: "mouseReleased", ...click });
      }
    },

    async pressKey(key, timestamp) {
      const windowsVirtualKeyCode = { Tab: 9, Enter: 13 }[key] ?? key.toUpperCase().charCodeAt(0);
      const text = { Tab: "", Enter: "\r" }[key] ?? key;
      await send("Input.dispatchKeyEvent", { type: "keyDown", key, windowsVirtualKeyCode, text, timestamp });
      await send("Input.dispatchKeyEvent", { type: "keyUp", key, windowsVirtualKeyCode });
    },
  };
  return tab;
}

// Runs `steps` on the tab of a fresh browser, which gets five minutes at most.
export async function inChromium({ width, height, touch = false, flags = [] }, steps) {
  const server = createServer(serveFile).listen(0, "127.0.0.1");
  const profile = await mkdtemp(join(tmpdir(), "kiln-"));
  const chromium = spawn(
    process.env.CHROME_PATH || "chromium",
    ["--headless", "--no-sandbox", "--remote-debugging-pipe", `--user-data-dir=${profile}`, ...flags],
    { stdio: ["ignore", "ignore", "ignore", "pipe", "pipe"], timeout: 300_000 },
  );
  const exited = once(chromium, "exit");
  const browser = connect(chromium);
  async function run() {
    const { targetId } = await browser("Target.createTarget", { url: "about:blank" });
    const { sessionId } = await browser("Target.attachToTarget", { targetId, flatten: true });
    const send = (method, params) => browser(method, params, sessionId);
    await send("Emulation.setDeviceMetricsOverride", { width, height, deviceScaleFactor: 1, mobile: touch });
    await send("Emulation.setTouchEmulationEnabled", { enabled: touch });
    await steps(tabOf(send, `http://127.0.0.1:${server.address().port}`, touch), browser);
  }

  try {
    await Promise.race([run(), exited.then(() => Promise.reject(new Error("Chromium ended early")))]);
  } finally {
    chromium.kill();
    await exited;
    server.close().closeAllConnections();
    await rm(profile, { recursive: true, force: true, maxRetries: 10 });
  }
}
