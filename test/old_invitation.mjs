#!/usr/bin/env node
// Starts the built server on a data folder from when any address could be invited. In that, Tim and
// Uma are waiting in the class Spring, and Tim's address is one that the site won't mail.
import assert from "node:assert/strict";
import { execFileSync } from "node:child_process";
import { mkdirSync } from "node:fs";
import { signIn, withServer } from "./support/server.mjs";

mkdirSync("data");
execFileSync("tar", ["-xzf", `${import.meta.dirname}/support/unmailable_invitation.tar.gz`, "-C", "data"]);

await withServer("data", async () => {
  const admin = await signIn("admin@example.com");
  const [{ id }] = await admin("classes/list");
  const [tim, uma] = await admin("enrolment/list", { id });
  assert.deepEqual([tim.email, tim.is_invited], ["tim@example-.com", true]);
  await assert.rejects(admin("people/invite", { name: "Tim", email: tim.email, role: "trainee" }), /can't send mail to that/);
  await assert.rejects(admin("enrolment/add", { id, text: `Tim, ${tim.email}` }), /Line 1 is bad/);

  await admin("people/withdraw", { id: tim.id });
  assert.deepEqual(await admin("enrolment/list", { id }), [uma]);
  assert.deepEqual((await admin("people/list")).map((it) => it.name), ["Admin", "Uma"]);
});
