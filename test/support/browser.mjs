// Drives Chromium for a script, by its DevTools protocol.
import { spawn, spawnSync } from "node:child_process";
import { once } from "node:events";
import { writeFileSync } from "node:fs";
import { password, waitFor } from "./server.mjs";

const { URL: site, SKIP_FILE, CHROME_PATH = "chromium" } = process.env;

// Runs `work`, and gives it `send` and `openTab`. The script is skipped if there's no Chromium.
export async function withChromium(work) {
  if (spawnSync(CHROME_PATH, ["--version"]).status !== 0) return writeFileSync(SKIP_FILE, "Chromium doesn't start.");

  const chromium = spawn(
    CHROME_PATH,
    ["--headless", "--no-sandbox", "--remote-debugging-pipe", "--user-data-dir=profile"],
    { stdio: ["ignore", "ignore", "ignore", "pipe", "pipe"] },
  );

  const waiting = new Map();
  let lastId = 0, unread = "";

  chromium.stdio[4].setEncoding("utf8").on("data", (text) => {
    const messages = (unread + text).split("\0");
    unread = messages.pop();
    for (const message of messages.map((it) => JSON.parse(it))) waiting.get(message.id)?.(message);
  });

  async function send(method, params, sessionId) {
    const id = ++lastId;
    chromium.stdio[3].write(JSON.stringify({ id, method, params, sessionId }) + "\0");
    const { result, error } = await new Promise((resolve) => waiting.set(id, resolve));
    if (error || result.exceptionDetails) throw new Error(JSON.stringify(error ?? result));
    return result;
  }

  try {
    await work({ send, openTab: (browserContextId, path) => openTab(send, browserContextId, path) });
  } finally {
    if (chromium.exitCode === null && chromium.kill()) await once(chromium, "close");
  }
}

async function openTab(send, browserContextId, path) {
  const { targetId } = await send("Target.createTarget", { url: site + path, browserContextId });
  const { sessionId } = await send("Target.attachToTarget", { targetId, flatten: true });

  // A screen that the server drew is busy, and ignores clicks, until the page's script takes over.
  // Running code throws while the page is loading, which also counts as not yet.
  const act = (action, selector, label = "") => waitFor(`${selector} ${label} is there`, () =>
    tab.run((action, selector, label) => {
      const found = [...document.querySelectorAll(selector)].find((it) => it.innerText.includes(label));
      if (!found || document.readyState !== "complete" || document.body.ariaBusy === "true") return false;
      found[action]();
      return true;
    }, action, selector, label).catch(() => false));

  const tab = {
    send: (method, params) => send(method, params, sessionId),
    // Calls a function in the page.
    async run(code, ...values) {
      const expression = `(${code})(...${JSON.stringify(values)})`;
      return (await tab.send("Runtime.evaluate", { expression, awaitPromise: true, returnByValue: true })).result.value;
    },
    click: (label, selector = "button, a") => act("click", selector, label),
    shows: (text) => act("focus", "body", text),
    async type(selector, text) {
      await act("focus", selector);
      await tab.send("Input.insertText", { text });
    },
    async signIn(email) {
      await tab.type("[name=email]", email);
      await tab.type("[name=password]", password);
      await tab.click("Sign in");
      await tab.shows("Sign out");
    },
  };
  return tab;
}
