#!/usr/bin/env node
// Checks the charts in print and in forced colors, as Chromium paints them.
import assert from "node:assert/strict";
import { withChromium } from "./support/browser.mjs";
import { inkOf, looks, needsBackgrounds, readCharts, setLook, sheetsPerChart } from "./support/pictures.mjs";
import { password, post, signIn, waitFor, withServer } from "./support/server.mjs";

const gloves = {
  brief: {
    title: "Gloves",
    story: "",
    supply: { name: "Gloves", unit: "box", units: "boxes" },
    depot: { storage_limit: 100, opening_stock: 50, delay: 1 },
    scoring: { starting_points: 1000, per_unit_short: 5, per_unit_lost: 2, per_week_rewound: 15 },
  },
  weeks: [20, 35, 90, 45].map((demand) => ({ demand, report: "" })),
  closing_note: "",
};

// Ann has rewound to week 1 and finished, Bo is choosing a week, and Cy has lost some and is in
// week 4. Returns the ids.
async function setUp(printed) {
  const admin = await signIn("admin@example.com");
  async function joined(name, role) {
    const since = printed().length, code = () => printed().slice(since).match(/reset#([\w-]+)"/)?.[1];
    await admin("people/invite", { name, email: `${name}@example.com`, role });
    await waitFor(`${name} has been mailed`, code);
    await post("reset/set_password", { code: code(), password });
    return signIn(`${name}@example.com`);
  }

  const [ida, ann, bo] = [await joined("ida", "instructor"), await joined("ann", "trainee"), await joined("bo", "trainee")];
  const id = await ida("teaching/add", { plan: gloves });
  await ida("teaching/set_open", { seen: await ida("teaching/one", { id }), is_open: true });
  async function play(trainee, stage, orders) {
    await trainee("training/start", { id });
    for (const [i, quantity] of orders.entries()) await trainee("training/order", { id, turn: { stage, week: i + 1 }, quantity });
  }

  await play(ann, "first_run", [0, 0, 0, 0]);
  await ann("training/choose", { id, week: 1, explanation: "I ordered nothing." });
  await play(ann, "replay", [70, 60, 45, 0]);
  const [{ trainee_id: annId }] = await ida("review/standings", { id });
  await play(bo, "first_run", [0, 0, 0, 0]);
  await play(await joined("cy", "trainee"), "first_run", [100, 100, 0]);
  return { id, annId };
}

// What went wrong, so that one run reports it all.
const faults = [];
function check(isRight, fault) {
  if (!isRight) faults.push(fault);
  return isRight;
}

function checkValues(chart, label, expected, where) {
  const { values } = chart.entries.find((it) => it.label === label);
  const isRight = expected.every((it, i) => (it === null || values[i] === null ? it === values[i] : Math.abs(values[i] - it) <= chart.precision));
  check(isRight, `${where}, "${chart.label}" shows ${label} as ${values.map((it) => it?.toFixed(0))}, and not ${expected}`);
}

// `expected` has each chart's figures, by their labels in its legend.
async function checkFigures(tab, expected, where) {
  const charts = await readCharts(tab);
  assert.equal(charts.length, expected.length);
  for (const [i, chart] of charts.entries()) {
    for (const [label, values] of Object.entries(expected[i])) checkValues(chart, label, values, where);
  }
}

// Whatever a chart has in its legend is painted at the figures that its tooltips give, looks as its
// swatch does and unlike the others, and can be seen against the paper.
function checkChart(chart, where) {
  for (const { label, isLine, marks, swatch, whole, isJoined } of chart.entries) {
    const what = `${where}, ${label} in "${chart.label}"`;
    const figures = chart.weeks.map(({ tip }) => tip.match(`${label} ([\\d,]+)`)?.[1].replaceAll(",", ""));
    if (marks.startsWith(".tone-")) {
      checkValues(chart, label, figures.map((it) => (it ? Number(it) : isLine ? null : 0)), where);
      check(!isLine || isJoined.every((it, i) => it || !figures[i + 1]), `${what} has a gap`);
    } else {
      check(whole, `${what} isn't painted`);
    }

    if (!check(swatch, `${what} has no swatch`) || marks === ".replayed") continue;
    const isAlike = (other) => other.label !== label && other.isLine === isLine && isLookalike(other.swatch, swatch);
    check(!chart.entries.some(isAlike), `${what} has a swatch like another`);
    check(!whole || whole.colors.some((it) => it.rgb === swatch.colors[0].rgb && it.share >= 0.2), `${what} doesn't match its swatch`);
    check([swatch, whole].every((ink) => !ink || ink.colors.some((it) => it.contrast >= 3)), `${what} is too faint`);
  }
}

// A printer may have no colors, so two swatches have to differ in lightness, pattern or edge.
function isLookalike(a, b) {
  const isNear = (measure, ratio) => Math.max(measure(a), measure(b)) <= ratio * Math.min(measure(a), measure(b));
  const boldPixels = (ink) => ink.colors.reduce((sum, it) => sum + (it.contrast >= 3 ? it.pixels : 0), 0);
  return a && isNear((ink) => ink.colors[0].contrast, 2) && isNear((ink) => ink.colors[0].pixels, 1.25) && isNear(boldPixels, 1.25);
}

// The sheets are of many heights, so that each chart meets a page break on one.
async function checkScreen(tab, name) {
  for (const [where, look] of Object.entries(looks)) {
    await setLook(tab, look);
    const charts = await readCharts(tab);
    assert.ok(charts.length > 0);
    for (const chart of charts) checkChart(chart, `on ${name} ${where}`);
  }

  await setLook(tab, {});
  check(!(await needsBackgrounds(tab, ".chart")), `the charts on ${name} need background graphics`);
  for (let paperHeight = 5; paperHeight <= 12; paperHeight++) {
    const isWhole = (await sheetsPerChart(tab, { paperHeight })).every((it) => it === 1);
    check(isWhole, `a chart on ${name} is split between ${paperHeight}-inch sheets`);
  }
}

// The picked tile has to be mostly a color that stands out, and no other tile may be.
async function checkPickedTile(tab, where) {
  const boxes = await tab.run(() => [...document.querySelectorAll(".tile")].map((it) => it.getBoundingClientRect().toJSON()));
  const middles = boxes.map((it) => ({ x: it.x + 8, y: it.y + 8, width: it.width - 16, height: it.height - 16 }));
  const standOut = (await inkOf(tab, ".tile", middles)).map((ink) => ink?.colors[0].contrast >= 3);
  check(standOut.join() === "false,true,false,false,false", `${where}, week 2's tile doesn't stand out`);
}

await withServer("data", async (printed) => {
  const { id, annId } = await setUp(printed);
  await withChromium(async ({ send, openTab }) => {
    async function open(name, path, text) {
      const tab = await openTab((await send("Target.createBrowserContext")).browserContextId, path);
      await tab.signIn(`${name}@example.com`);
      await tab.shows(text);
      return tab;
    }

    const review = await open("ida", `/scenarios/${id}/runs/${annId}`, "890");
    const choice = await open("bo", `/exercises/${id}`, "Which week do you most regret?");
    await choice.click("Week 2", ".tile");
    await choice.shows("Rewind to week 2");
    await choice.type("textarea", "I ordered too late.");

    const none = [0, 0, 0, 0];
    for (const [where, look] of Object.entries(looks)) {
      await setLook(review, look);
      await checkFigures(review, [
        { "Demand": [20, 35, 90, 45], "First run": [50, 30, 0, 0], "Replay": [50, 100, 100, 55] },
        { "First run": none, "Replay": [70, 60, 45, 0] },
        { "First run": [0, 5, 90, 45], "Replay": none },
        { "First run": none, "Replay": [0, 0, 25, 0] },
      ], where);

      await setLook(choice, look);
      await checkFigures(choice, [{ "Used": [20, 30, 0, 0], "Short": [0, 5, 90, 45], "Lost": none }], where);
      await checkPickedTile(choice, where);
    }

    for (const tab of [review, choice]) await setLook(tab, {});
    check(!(await needsBackgrounds(review, ".chart")), "a run's charts need background graphics");
    check(!(await needsBackgrounds(choice, ".tile:has(:checked)")), "the picked tile needs background graphics");
    check((await sheetsPerChart(review, {})).join() === "1,1,1,1", "a run's chart is split between sheets");

    const screens = {
      "a run": review,
      "the choice of a week": choice,
      "the desk": await open("cy", `/exercises/${id}`, "Week 4 of 4"),
      "the results": await open("ida", `/scenarios/${id}`, "The weeks they most regret"),
      "the editor": await open("ida", `/scenarios/${id}/edit`, "Perfect foresight"),
    };
    await Promise.all(Object.entries(screens).map(([name, tab]) => checkScreen(tab, name)));
  });
});

assert.equal(faults.length, 0, `\n${faults.join("\n")}`);
