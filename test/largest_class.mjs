#!/usr/bin/env node
// Sends the built server the largest paste, and reads the class's results in many scenarios.
import assert from "node:assert/strict";
import { password, post, signIn, waitFor, withServer } from "./support/server.mjs";

const longest = (count) => "𠮷".repeat(count);
const domain = ["b".repeat(63), "c".repeat(63), "d".repeat(57), "com"].join(".");
const address = (i) => `${String(i).padStart(64, "a")}@${domain}`;
const lines = (count) => Array.from({ length: count }, (_, i) => `${longest(100)}\t${address(i)}`).join("\r\n");

await withServer("data", async (printed) => {
  const admin = await signIn("admin@example.com");
  const id = await admin("classes/add", { name: longest(80) });
  await assert.rejects(admin("enrolment/add", { id, text: lines(201) }), /up to 200 lines/);
  await assert.rejects(admin("enrolment/add", { id, text: "x\n".repeat(600_000) }), /up to 200 lines/);
  await assert.rejects(admin("enrolment/add", { id, text: "x\n".repeat(200) }), /Lines 1, 2, .* 199 and 200 are bad/);
  assert.deepEqual(await admin("enrolment/add", { id, text: lines(200) }), { invited: 200, enrolled: 0, already_members: 0 });
  await waitFor("each has been mailed", () => printed().match(/reset#/g)?.length === 200);
  assert.equal((await admin("enrolment/list", { id })).length, 200);

  for (let i = 0; i < 50; i++) {
    const seen = await admin("teaching/one", { id: await admin("teaching/add_example", { example: "cholera" }) });
    await admin("teaching/set_open_to_class", { seen, class_id: id, is_open: true });
  }

  const { columns, rows } = await admin("gradebook/one", { id });
  assert.deepEqual([columns.length, rows.length, rows[199].marks.length], [50, 200, 50]);

  // The first to be mailed accepts, and starts a scenario.
  const scenario = { id: columns[0].id };
  await post("reset/set_password", { code: printed().match(/reset#([\w-]+)/)[1], password });
  const { email } = (await admin("enrolment/list", { id })).find((it) => !it.is_invited);
  await (await signIn(email))("training/start", scenario);
  const [started] = await admin("review/standings", scenario);
  assert.equal(started.email, email);
  assert.equal((await admin("review/one", { ...scenario, trainee_id: started.trainee_id })).email, email);
  const members = await admin("review/class_standings", { ...scenario, class_id: id });
  assert.deepEqual(members.map((it) => it.email).sort(), Array.from({ length: 200 }, (_, i) => address(i)).sort());

  await admin("classes/delete", { seen: await admin("classes/one", { id }) });
  assert.ok((await admin("teaching/list")).every((it) => it.status === "closed"));
});
