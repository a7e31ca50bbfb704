// Starts the built server for a script, and calls it as the page would.
import { spawn } from "node:child_process";
import { randomUUID } from "node:crypto";
import { once } from "node:events";
import { setTimeout as sleep } from "node:timers/promises";

const { PROGRAM, URL: site } = process.env;
export const password = "a-long-password";

// Runs `work`, and gives it a function that returns what the server has printed, mail included.
export async function withServer(folder, work, admin = "admin@example.com") {
  const env = { ...process.env, DATA: folder, SMTP: "log", ADMIN_EMAIL: admin, ADMIN_PASSWORD: password };
  const server = spawn(PROGRAM, { env, stdio: ["ignore", "pipe", "pipe"] });
  let printed = "";
  for (const stream of [server.stdout, server.stderr]) stream.on("data", (text) => (printed += text));
  try {
    await waitFor("the server is up", () => fetch(`${site}/healthz`).then((it) => it.ok, () => false));
    await work(() => printed);
  } catch (error) {
    console.error(printed.slice(-2000));
    throw error;
  } finally {
    if (server.exitCode === null && server.kill()) await once(server, "exit");
  }
}

export async function waitFor(what, condition) {
  for (const deadline = Date.now() + 45_000; Date.now() < deadline; await sleep(50)) {
    if (await condition()) return;
  }
  throw new Error(`Gave up waiting until ${what}.`);
}

export async function post(name, args, cookie = "") {
  const headers = { "content-type": "application/json", "idempotency-key": randomUUID(), cookie };
  const reply = await fetch(`${site}/_calls/${name}`, { method: "POST", headers, body: JSON.stringify(args) });
  if (!reply.ok) throw new Error(`${name}: ${reply.status} ${await reply.text()}`);
  return reply;
}

// Returns a function that makes a call as that person.
export async function signIn(email) {
  const reply = await post("account/sign_in", { email, password });
  const cookie = reply.headers.getSetCookie().map((it) => it.split(";")[0]).join("; ");
  return async (name, args = {}) => (await post(name, args, cookie)).json();
}
