// Reads charts from what Chromium paints. A scene can't, since it has no forced colors or paper.

// Each is a list of media features, and paper has the print styles too.
const feature = (name, value) => ({ name, value });
const forced = (scheme) => ({ features: [feature("forced-colors", "active"), feature("prefers-color-scheme", scheme)] });
export const looks = {
  "on paper": { media: "print" },
  "on paper from a dark screen": { media: "print", features: [feature("prefers-color-scheme", "dark")] },
  "in light forced colors": forced("light"),
  "in dark forced colors": forced("dark"),
};

export async function setLook(tab, look) {
  await tab.send("Emulation.setDeviceMetricsOverride", { width: 1000, height: 2400, deviceScaleFactor: 1, mobile: false });
  await tab.send("Emulation.setEmulatedMedia", { media: "", features: [], ...look });
}

// Hides all but what matches `selector` while `work` runs. Nothing moves.
async function withOnly(tab, selector, work) {
  await tab.run((css) => {
    const sheet = new CSSStyleSheet();
    sheet.replaceSync(css);
    document.adoptedStyleSheets.push(sheet);
  }, `
    body * { visibility: hidden !important; transition: none !important }
    :root :is(${selector}) { visibility: visible !important }
    @media print { :root, body { background: none !important } }
  `);
  const result = await work();
  await tab.run(() => void document.adoptedStyleSheets.pop());
  return result;
}

// This runs in the page. It gives each box's `top` and `bottom` rows that aren't the paper's color,
// and the `colors` there, most used first, each with its contrast against the paper.
async function inkInPage(png, boxes) {
  const bitmap = await createImageBitmap(new Blob([Uint8Array.from(atob(png), (it) => it.charCodeAt(0))]));
  const context = new OffscreenCanvas(bitmap.width, bitmap.height).getContext("2d", { willReadFrequently: true });
  context.drawImage(bitmap, 0, 0);
  const paper = context.getImageData(0, 0, 1, 1).data.slice(0, 3).join();
  const light = (color) => 0.05 + color.split(",").reduce((sum, it, i) => sum + [0.2126, 0.7152, 0.0722][i] * (it / 255) ** 2.2, 0);
  return boxes.map((box) => {
    const [x, y, width, height] = [box.x, box.y, box.width, box.height].map(Math.round);
    const { data } = context.getImageData(x, y, width, height);
    const counts = new Map(), rows = [];
    for (let i = 0; i < width * height; i++) {
      const color = data.subarray(4 * i, 4 * i + 3).join();
      if (color === paper) continue;
      counts.set(color, (counts.get(color) ?? 0) + 1);
      rows.push(y + Math.floor(i / width));
    }

    if (rows.length === 0) return null;
    const contrast = (rgb) => Math.max(light(rgb) / light(paper), light(paper) / light(rgb));
    const colors = [...counts].map(([rgb, pixels]) => ({ rgb, pixels, share: pixels / rows.length, contrast: contrast(rgb) }));
    return { top: rows[0], bottom: rows.at(-1) + 1, colors: colors.sort((a, b) => b.pixels - a.pixels) };
  });
}

// What's painted in each box by the elements that match `selector`, or null where that's nothing.
export async function inkOf(tab, selector, boxes) {
  const { data } = await withOnly(tab, selector, () => tab.send("Page.captureScreenshot", { optimizeForSpeed: true }));
  return tab.run(inkInPage, data, boxes);
}

// This runs in the page, and says where each chart's parts are.
function chartsInPage() {
  const box = (element) => element.getBoundingClientRect().toJSON();
  return [...document.querySelectorAll(".chart")].map((chart) => ({
    label: chart.querySelector(".plot").ariaLabel,
    plot: box(chart.querySelector(".plot")),
    axisTop: Number([...chart.querySelectorAll(".tick")].at(-1).textContent.replaceAll(",", "")),
    weeks: [...chart.querySelectorAll(".week")].map((week) => ({ ...box(week), tip: week.dataset.tip ?? "" })),
    entries: [...chart.querySelectorAll(".legend li")].map((entry) => {
      const swatch = entry.querySelector(".swatch"), kind = swatch.classList.item(swatch.classList.length - 1);
      const isLine = swatch.classList.contains("stroke");
      return { label: entry.textContent, isLine, marks: kind === "of-limit" ? ".of-limit, .limit" : `.${kind}`, box: box(swatch) };
    }),
  }));
}

// Gives each chart, with what's painted for each entry of its legend. An entry's `values` are
// measured against the axis, and are right to within the chart's `precision`.
export async function readCharts(tab) {
  const charts = await tab.run(chartsInPage);
  for (const chart of charts) {
    const { plot, weeks } = chart, perPixel = chart.axisTop / plot.height;
    const strip = (x, width) => ({ x, width, y: plot.y - 8, height: plot.height + 16 });
    chart.precision = 1.5 * perPixel;
    for (const entry of chart.entries) {
      const columns = weeks.map((it) => (entry.isLine ? strip(it.x + it.width / 2 - 2, 4) : strip(it.x, it.width)));
      const gaps = weeks.slice(1).map((it) => strip(it.x - 6, 12));
      const [swatch, whole, ...parts] = await inkOf(tab, entry.marks, [entry.box, strip(plot.x, plot.width), ...columns, ...gaps]);
      const height = (ink) => (entry.isLine ? plot.bottom - (ink.top + ink.bottom) / 2 : ink.bottom - ink.top);
      const values = parts.slice(0, weeks.length).map((ink) => (ink ? height(ink) * perPixel : entry.isLine ? null : 0));
      Object.assign(entry, { swatch, whole, values, isJoined: parts.slice(weeks.length).map(Boolean) });
    }
  }
  return charts;
}

async function print(tab, options) {
  const { data } = await tab.send("Page.printToPDF", { generateTaggedPDF: false, ...options });
  return atob(data).replace(/\/(CreationDate|ModDate) \(.*?\)/g, "");
}

// Whether printing with background graphics off changes what matches `selector`, or what's in it.
export function needsBackgrounds(tab, selector) {
  return withOnly(tab, `${selector}, :is(${selector}) *`, async () =>
    (await print(tab, { printBackground: false })) !== (await print(tab, { printBackground: true })));
}

// How many sheets each chart is printed on. A PDF has a link once for each sheet that it covers.
export async function sheetsPerChart(tab, paper) {
  const addresses = await tab.run(() => [...document.querySelectorAll(".chart")].map((chart, i) => {
    const link = chart.appendChild(document.createElement("a"));
    link.href = `https://chart.example/${i}/`;
    chart.style.position = "relative";
    link.style.cssText = "position: absolute; inset: 0";
    return link.href;
  }));
  const pdf = await print(tab, paper);
  await tab.run(() => document.querySelectorAll(".chart > a").forEach((link) => link.remove()));
  return addresses.map((address) => pdf.split(`(${address})`).length - 1);
}
