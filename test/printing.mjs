#!/usr/bin/env node
// A browser leaves backgrounds out of a printout unless it's asked for them, and a page test can't
// see that. So this prints the example laboratory to PDF, and reads what's on the paper.
import assert from "node:assert/strict";
import { inflateSync } from "node:zlib";
import { withTab } from "./support/chromium.mjs";

// Returns the color or pattern of each shape that the PDF fills or strokes, unless that's white.
function inksIn(pdf) {
  const inks = [], saved = [];
  for (const [, stream] of pdf.matchAll(/\/FlateDecode[^]*?stream\n([^]*?)\nendstream/g)) {
    let ink = "black";
    for (const line of inflateSync(Buffer.from(stream, "latin1")).toString("latin1").split("\n")) {
      if (line === "q") saved.push(ink);
      else if (line === "Q") ink = saved.pop();
      else if (line.endsWith(" scn")) ink = "pattern";
      else if (line.endsWith(" rg")) ink = line.split(" RG ")[0];
      else if (/^(f\*?|S)$/.test(line) && ink !== "1 1 1") inks.push(ink);
    }
  }

  return inks;
}

// Prints just these marks, each in its usual place.
async function inksOf(tab, selector, printBackground) {
  await tab.run((shown) => {
    const styles = new CSSStyleSheet();
    styles.replaceSync(`:where(*), ::before, ::after { visibility: hidden !important; transition: none !important }
      ${shown} { visibility: visible !important }`);
    document.adoptedStyleSheets = [styles];
  }, selector);

  return inksIn(atob((await tab.send("Page.printToPDF", { printBackground })).data));
}

// No change falls in this week, so closing it moves none.
async function closeAWeek(tab) {
  await tab.visit("/setup");
  await tab.run(() => {
    const field = document.querySelector("input[type=date]");
    field.value = "2027-12-22";
    field.dispatchEvent(new Event("input", { bubbles: true }));
  });
  await tab.run(() => document.querySelector("input[type=date]").form.requestSubmit());
  await tab.until(() => document.body.textContent.includes("Week closed"));
}

// Three of the eight banks are changed at their limits, so they have no bar for the time left.
async function printsTheTimeline(tab) {
  await tab.visit("/calendar");
  for (const printBackground of [true, false]) {
    const count = async (selector) => (await inksOf(tab, selector, printBackground)).length;
    const found = {
      suggested: await count(".change.first"),
      later: await count(".change:not(.first)"),
      bars: await count(".leeway"),
      closed: await count(".closed"),
      keys: await count(".legend li::before"),
      rowsWithLines: (await inksOf(tab, ".track", printBackground)).filter((ink) => ink === "pattern").length,
    };

    const wanted = { suggested: 8, later: 8, bars: 5, closed: 8, keys: 4, rowsWithLines: 8 };
    assert.deepEqual(found, wanted, `With backgrounds ${printBackground ? "on" : "off"}: ${JSON.stringify(found)}`);
  }
}

// A mark is anything with no words in it, so it has only its ink to speak by. This finds them for
// itself, and so covers those that are added later. A date field's icon is the browser's own.
async function printsEveryMark(tab) {
  const marks = "[data-mark], main ::before, main ::after";
  const faded = [];
  for (const address of ["/", "/round", "/calendar", "/compare", "/setup", await firstBank(tab)]) {
    await tab.visit(address);
    await tab.run(() => {
      for (const it of document.querySelectorAll("main :not([type=date])")) {
        it.toggleAttribute("data-mark", it.textContent.trim() === "");
      }
    });

    const [on, off] = [await inksOf(tab, marks, true), await inksOf(tab, marks, false)];
    if (on.join() !== off.join()) faded.push(`${address} prints ${off.length} of its ${on.length} shapes`);
  }

  assert.deepEqual(faded, []);
}

async function firstBank(tab) {
  await tab.visit("/");
  return tab.run(() => document.querySelector(".bank a").pathname);
}

await withTab(async (tab) => {
  await closeAWeek(tab);
  await printsEveryMark(tab);
  await printsTheTimeline(tab);
});
