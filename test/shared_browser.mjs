#!/usr/bin/env node
// Searches all that the site stores in a real browser for someone's writing, once they've left. A
// scene can't do that, since its tab only sees the keys of whoever is signed in.
import { withChromium } from "./support/browser.mjs";
import { waitFor, withServer } from "./support/server.mjs";

const [ida, jo] = ["ida@example.com", "jo@example.com"];
const writing = "The bridge is down";

// This runs in the page, and returns the name of each place that has the text.
async function placesWith(text) {
  const answer = (request) => new Promise((resolve) => (request.onsuccess = () => resolve(request.result)));
  const has = async (value) => {
    if (value instanceof Blob || value instanceof ArrayBuffer || ArrayBuffer.isView(value)) {
      return has(await new Blob([value]).text());
    }
    if (value instanceof Map) return has([...value]);
    if (value instanceof Object) return (await Promise.all(Object.values(value).map(has))).includes(true);
    return String(value).includes(text);
  };

  const places = [["local", localStorage], ["session", sessionStorage], ["cookie", document.cookie]];
  for (const { name } of await indexedDB.databases()) {
    const database = await answer(indexedDB.open(name));
    for (const store of database.objectStoreNames) {
      places.push(["IndexedDB", await answer(database.transaction(store).objectStore(store).getAll())]);
    }
    database.close();
  }

  const found = [];
  for (const [name, contents] of places) if (await has(contents)) found.push(name);
  return found;
}

async function signOut(tab) {
  await tab.click("Sign out");
  await tab.click("Sign out anyway");
  await tab.shows("Welcome");
}

async function leaveInEachWay({ send, openTab }) {
  const leavings = {
    "she signs out": signOut,
    "she signs out in another tab": async (_, browser) => signOut(await openTab(browser, "/account")),
    "her session ends and Jo signs in": async (tab, browser) => {
      await send("Storage.clearCookies", { browserContextId: browser });
      await tab.click("Account");
      await tab.signIn(jo);
    },
  };

  for (const [name, leave] of Object.entries(leavings)) {
    const { browserContextId: browser } = await send("Target.createBrowserContext");
    const tab = await openTab(browser, "/new-scenario");
    const waitForPlaces = (what, condition) => waitFor(what, () => tab.run(placesWith, writing).then(condition, () => false));
    await tab.signIn(ida);
    await tab.type("textarea", writing);
    for (const place of ["local", "IndexedDB"]) {
      await waitForPlaces(`Ida's writing is in ${place}`, (places) => places.includes(place));
    }
    await leave(tab, browser);
    await waitForPlaces(`Ida's writing has gone after ${name}`, (places) => places.length === 0);
    await send("Target.disposeBrowserContext", { browserContextId: browser });
  }
}

// Each new ADMIN_EMAIL adds an account, with no mail.
await withServer("data", () => {}, jo);
await withServer("data", () => withChromium(leaveInEachWay), ida);
