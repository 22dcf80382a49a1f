#!/usr/bin/env node
// Saves pictures from the built page, and opens them with librsvg, as GNOME's image viewer does.
import assert from "node:assert/strict";
import { execFileSync, spawnSync } from "node:child_process";
import { existsSync, mkdtempSync, readFileSync, rmSync, writeFileSync } from "node:fs";
import { tmpdir } from "node:os";
import { setTimeout as sleep } from "node:timers/promises";

import { chromium, withBrowser } from "./helpers/browser.mjs";

const thumbnailer = "gdk-pixbuf-thumbnailer";
const missing = [chromium, thumbnailer].find((it) => spawnSync(it, ["--version"]).error);
if (missing) {
  writeFileSync(process.env.SKIP_FILE, `${missing} isn't installed`);
  process.exit(0);
}

const [width, height] = [1280, 700];
const folder = mkdtempSync(`${tmpdir()}/braids-`);
const file = `${folder}/braids-that-branch.svg`;

// The stage is made to fill a window of the wide sheet's size, so that its pixels are points.
async function openPage(tab) {
  await tab.send("Emulation.setEmulatedMedia", { features: [{ name: "prefers-reduced-motion", value: "reduce" }] });
  await tab.send("Browser.setDownloadBehavior", { behavior: "allow", downloadPath: folder });
  await tab.send("Emulation.setDeviceMetricsOverride", { width, height, deviceScaleFactor: 1, mobile: false });
  await tab.visit(tab.address, ".dog");
  await tab.run(() => document.querySelector(".stage").style.cssText = "position: fixed; inset: 0; z-index: 1");
}

const click = (tab, label) =>
  tab.run((it) => document.querySelector(`[aria-label^="${it}"]`).click(), label);

async function draw(tab, ...corners) {
  const mouse = (type, [x, y]) =>
    tab.send("Input.dispatchMouseEvent", { type, x, y, button: "left", clickCount: 1 });
  await mouse("mousePressed", corners[0]);
  for (const corner of corners) await mouse("mouseMoved", corner);
  await mouse("mouseReleased", corners.at(-1));
  await mouse("mouseMoved", [0, 0]);
}

// Four bytes for each pixel, row by row.
async function pixelsOf(tab, png) {
  const bytes = await tab.run(async (base64) => {
    const bitmap = await createImageBitmap(new Blob([Uint8Array.from(atob(base64), (it) => it.charCodeAt())]));
    const pen = new OffscreenCanvas(bitmap.width, bitmap.height).getContext("2d");
    pen.drawImage(bitmap, 0, 0);
    const { data } = pen.getImageData(0, 0, bitmap.width, bitmap.height);
    return btoa(Array.from(data, (it) => String.fromCharCode(it)).join(""));
  }, png);
  return Buffer.from(bytes, "base64");
}

const screenshot = async (tab) => pixelsOf(tab, (await tab.send("Page.captureScreenshot")).data);

async function savedAndViewed(tab) {
  rmSync(file, { force: true });
  await click(tab, "Save picture");
  while (!existsSync(file) || !readFileSync(file, "utf8").endsWith("</svg>")) await sleep(20);
  execFileSync(thumbnailer, ["-s", `${width}`, file, `${folder}/viewed.png`]);
  return pixelsOf(tab, readFileSync(`${folder}/viewed.png`, "base64"));
}

async function sampleHasItsColors(tab) {
  const viewed = await savedAndViewed(tab);
  const colors = ["e8443a", "3570e0", "ffcf33", "2a9d55", "ff9cc6", "9560de", "ff8c2b", "1fc2b4", "fffdf6"];

  // All nine leashes go through this part of the trunk, and nothing else is there.
  const seen = new Set();
  for (let y = 300; y < 430; y++) {
    for (let x = 200; x < 400; x++) seen.add(viewed.toString("hex", 4 * (y * width + x), 4 * (y * width + x) + 3));
  }

  assert.deepEqual(colors.filter((it) => !seen.has(it)), [], "these leashes aren't painted");
}

// Two painters smooth their edges and space the light's beads a little differently, so it's the
// average of each small square that has to agree. A missing outline or glow is off by more than this.
const [square, tolerance] = [10, 18];

function squaresThatDiffer(one, other) {
  const found = [];
  for (let top = 0; top < height; top += square) {
    for (let left = 0; left < width; left += square) {
      const gaps = [0, 0, 0, 0];
      for (let y = top; y < top + square; y++) {
        for (let at = 4 * (y * width + left); at < 4 * (y * width + left + square); at++) gaps[at % 4] += one[at] - other[at];
      }

      const gap = Math.max(...gaps.map(Math.abs)) / square ** 2;
      if (!(gap <= tolerance)) found.push({ left, top, gap });
    }
  }

  return found.sort((a, b) => b.gap - a.gap);
}

function expectAlike(one, other, what) {
  const found = squaresThatDiffer(one, other);
  assert(found.length === 0, `${what} differs in ${found.length} squares, most in ${JSON.stringify(found[0])}`);
}

async function expectSavedAsShown(tab, what) {
  const viewed = await savedAndViewed(tab);
  expectAlike(await screenshot(tab), viewed, what);
  return viewed;
}

async function sampleIsSavedAsShown(tab) {
  await expectSavedAsShown(tab, "the sample");
  await click(tab, "Counts");
  await expectSavedAsShown(tab, "the sample with Counts");
  await click(tab, "Biscuit");
  const viewed = await expectSavedAsShown(tab, "the sample with Counts, and Biscuit lit");
  await tab.visit(`file://${file}`, "svg:root");
  expectAlike(await screenshot(tab), viewed, "that file in a browser");
}

async function levelLeashGlows(tab) {
  await click(tab, "Start over");
  await draw(tab, [170, 330], [380, 330]);
  await click(tab, "Biscuit");
  await expectSavedAsShown(tab, "one level leash");
}

async function everyLeashIsSavedAsShown(tab) {
  await click(tab, "Start over");
  await draw(tab, [170, 330], [1100, 330]);

  // This branch crosses the trunk, and casts a shadow.
  await draw(tab, [260, 330], [300, 540], [420, 540], [420, 100]);
  for (let index = 0; index < 8; index++) {
    await draw(tab, [880 - 50 * index, 330], [900 - 50 * index, index % 2 ? 600 : 100]);
  }

  await expectSavedAsShown(tab, "a doodle of twelve dogs");
  const dogs = await tab.run(() => [...document.querySelectorAll(".roster button")].map((it) => it.ariaLabel));
  assert.equal(dogs.length, 12);
  for (const dog of dogs) {
    await click(tab, dog);
    await expectSavedAsShown(tab, `that doodle with ${dog} lit`);
  }
}

try {
  await withBrowser(folder, async (tab) => {
    for (const check of [sampleHasItsColors, sampleIsSavedAsShown, levelLeashGlows, everyLeashIsSavedAsShown]) {
      await openPage(tab);
      await check(tab).catch((error) => {
        console.error(error.message);
        process.exitCode = 1;
      });
    }
  });
} finally {
  rmSync(folder, { recursive: true, force: true, maxRetries: 5 });
}
