#!/usr/bin/env node
// Starts the built server on a data folder that the last release without classes saved. In that, Ida
// has opened Gloves, closed Masks after Ann's first order, and left Gowns as a draft.
import assert from "node:assert/strict";
import { execFileSync } from "node:child_process";
import { mkdirSync } from "node:fs";
import { signIn, withServer } from "./support/server.mjs";

mkdirSync("data");
execFileSync("tar", ["-xzf", `${import.meta.dirname}/support/before_classes.tar.gz`, "-C", "data"]);

await withServer("data", async () => {
  const [ida, ann] = [await signIn("ida@example.com"), await signIn("ann@example.com")];
  assert.deepEqual(await (await signIn("admin@example.com"))("classes/list"), []);

  const listed = await ida("teaching/list");
  const scenarios = await Promise.all(listed.map(({ id }) => ida("teaching/one", { id })));
  assert.deepEqual(
    scenarios.map((it) => [it.plan.brief.title, it.status, it.audience.has_everyone]),
    [["Gowns", "draft", false], ["Masks", "closed", false], ["Gloves", "open", true]],
  );
  assert.deepEqual(
    (await ann("training/list")).map((it) => [it.brief.title, it.status, it.progress?.turn.week]),
    [["Masks", "closed", 2], ["Gloves", "open", undefined]],
  );

  const [, masks, gloves] = scenarios;
  await ann("training/start", { id: gloves.id });
  const order = () => ann("training/order", { id: masks.id, turn: { stage: "first_run", week: 2 }, quantity: 60 });
  await assert.rejects(order, /403/);

  const id = await ida("classes/add", { name: "Spring" });
  await ida("enrolment/add", { id, text: "Ann, ann@example.com" });
  await ida("teaching/set_open_to_class", { seen: masks, class_id: id, is_open: true });
  await order();
});
