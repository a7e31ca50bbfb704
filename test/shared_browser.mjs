#!/usr/bin/env node
// Searches all that the site stores in a real browser for someone's writing, once they've left. A
// scene can't do that, since its tab only sees the keys of whoever is signed in.
import { spawn, spawnSync } from "node:child_process";
import { once } from "node:events";
import { mkdtempSync, rmSync, writeFileSync } from "node:fs";
import { tmpdir } from "node:os";
import { setTimeout as sleep } from "node:timers/promises";

const { PROGRAM, URL: site, SKIP_FILE, CHROME_PATH = "chromium" } = process.env;
const [ida, jo, password] = ["ida@example.com", "jo@example.com", "a-long-password"];
const writing = "The bridge is down";

if (spawnSync(CHROME_PATH, ["--version"]).status !== 0) {
  writeFileSync(SKIP_FILE, "Chromium doesn't start.");
  process.exit(0);
}

const folder = mkdtempSync(`${tmpdir()}/shared-browser-`);

// A condition may throw while a page or the server is starting, which counts as false.
async function waitFor(what, condition) {
  for (const deadline = Date.now() + 30_000; Date.now() < deadline; await sleep(50)) {
    if (await condition().catch(() => false)) return;
  }
  throw new Error(`Gave up waiting until ${what}.`);
}

async function stop(child) {
  if (child.exitCode === null && child.kill()) await once(child, "exit");
}

// Each new ADMIN_EMAIL adds an account, with no mail.
function startServer(email) {
  const env = { ...process.env, DATA: `${folder}/data`, ADMIN_EMAIL: email, ADMIN_PASSWORD: password };
  return spawn(PROGRAM, { env, stdio: "ignore" });
}

const waitForServer = () => waitFor("the server is up", async () => (await fetch(`${site}/healthz`)).ok);

// ## Chromium, by its DevTools protocol

const chromium = spawn(
  CHROME_PATH,
  ["--headless", "--no-sandbox", "--remote-debugging-pipe", `--user-data-dir=${folder}/profile`],
  { stdio: ["ignore", "ignore", "ignore", "pipe", "pipe"] },
);

const waiting = new Map();
let lastId = 0, unread = "";

chromium.stdio[4].setEncoding("utf8").on("data", (text) => {
  const messages = (unread + text).split("\0");
  unread = messages.pop();
  for (const message of messages.map((it) => JSON.parse(it))) waiting.get(message.id)?.(message);
});

async function send(method, params, sessionId) {
  const id = ++lastId;
  chromium.stdio[3].write(JSON.stringify({ id, method, params, sessionId }) + "\0");
  const { result, error } = await new Promise((resolve) => waiting.set(id, resolve));
  if (error || result.exceptionDetails) throw new Error(JSON.stringify(error ?? result));
  return result;
}

// This runs in the page, and returns the name of each place that has the text.
async function placesWith(text) {
  const answer = (request) => new Promise((resolve) => (request.onsuccess = () => resolve(request.result)));
  const has = async (value) => {
    if (value instanceof Blob || value instanceof ArrayBuffer || ArrayBuffer.isView(value)) {
      return has(await new Blob([value]).text());
    }
    if (value instanceof Map) return has([...value]);
    if (value instanceof Object) return (await Promise.all(Object.values(value).map(has))).includes(true);
    return String(value).includes(text);
  };

  const places = [["local", localStorage], ["session", sessionStorage], ["cookie", document.cookie]];
  for (const { name } of await indexedDB.databases()) {
    const database = await answer(indexedDB.open(name));
    for (const store of database.objectStoreNames) {
      places.push(["IndexedDB", await answer(database.transaction(store).objectStore(store).getAll())]);
    }
    database.close();
  }

  const found = [];
  for (const [name, contents] of places) if (await has(contents)) found.push(name);
  return found;
}

async function openTab(browserContextId, path) {
  const { targetId } = await send("Target.createTarget", { url: site + path, browserContextId });
  const { sessionId } = await send("Target.attachToTarget", { targetId, flatten: true });
  const run = async (code, ...values) => {
    const expression = `(${code})(...${JSON.stringify(values)})`;
    const options = { expression, awaitPromise: true, returnByValue: true };
    return (await send("Runtime.evaluate", options, sessionId)).result.value;
  };

  const act = (action, selector, label = "") => waitFor(`${selector} ${label} is there`, () =>
    run((action, selector, label) => {
      const found = [...document.querySelectorAll(selector)].find((it) => it.innerText.includes(label));
      if (!found || document.readyState !== "complete") return false;
      found[action]();
      return true;
    }, action, selector, label));

  const tab = {
    places: () => run(placesWith, writing),
    click: (label) => act("click", "button, a", label),
    shows: (text) => act("focus", "body", text),
    async type(selector, text) {
      await act("focus", selector);
      await send("Input.insertText", { text }, sessionId);
    },
    async signIn(email) {
      await tab.type("[name=email]", email);
      await tab.type("[name=password]", password);
      await tab.click("Sign in");
      await tab.shows("Sign out");
    },
    async signOut() {
      await tab.click("Sign out");
      await tab.click("Sign out anyway");
      await tab.shows("Welcome");
    },
  };
  return tab;
}

// ## The ways to leave

const leavings = {
  "she signs out": (tab) => tab.signOut(),
  "she signs out in another tab": async (_, browser) => (await openTab(browser, "/account")).signOut(),
  "her session ends and Jo signs in": async (tab, browser) => {
    await send("Storage.clearCookies", { browserContextId: browser });
    await tab.click("Account");
    await tab.signIn(jo);
  },
};

let server = startServer(jo);
try {
  await waitForServer();
  await stop(server);
  server = startServer(ida);
  await waitForServer();
  for (const [name, leave] of Object.entries(leavings)) {
    const { browserContextId: browser } = await send("Target.createBrowserContext");
    const tab = await openTab(browser, "/new-scenario");
    await tab.signIn(ida);
    await tab.type("textarea", writing);
    for (const place of ["local", "IndexedDB"]) {
      await waitFor(`Ida's writing is in ${place}`, async () => (await tab.places()).includes(place));
    }
    await leave(tab, browser);
    await waitFor(`Ida's writing has gone after ${name}`, async () => (await tab.places()).length === 0);
    await send("Target.disposeBrowserContext", { browserContextId: browser });
  }
} finally {
  await Promise.all([stop(server), stop(chromium)]);
  rmSync(folder, { recursive: true, force: true, maxRetries: 10 });
}
