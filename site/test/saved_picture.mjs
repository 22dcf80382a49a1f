#!/usr/bin/env node
// Saves pictures from the built page, and opens them with librsvg, as GNOME's image viewer does.
import assert from "node:assert/strict";
import { execFileSync, spawnSync } from "node:child_process";
import { existsSync, mkdtempSync, readFileSync, rmSync, writeFileSync } from "node:fs";
import { tmpdir } from "node:os";
import { setTimeout as sleep } from "node:timers/promises";

import { chromium, withBrowser } from "./helpers/browser.mjs";

const thumbnailer = "gdk-pixbuf-thumbnailer";
const missing = [chromium, thumbnailer].find((it) => spawnSync(it, ["--version"]).error);
if (missing) {
  writeFileSync(process.env.SKIP_FILE, `${missing} isn't installed`);
  process.exit(0);
}

const [width, height] = [1280, 700];
const folder = mkdtempSync(`${tmpdir()}/braids-`);
const file = `${folder}/braids-that-branch.svg`;

// The window is sized so that a pixel of the stage is a point of the wide sheet.
async function openSample(tab) {
  const resize = (height) =>
    tab.send("Emulation.setDeviceMetricsOverride", { width, height, deviceScaleFactor: 1, mobile: false });
  await tab.send("Emulation.setEmulatedMedia", { features: [{ name: "prefers-reduced-motion", value: "reduce" }] });
  await tab.send("Browser.setDownloadBehavior", { behavior: "allow", downloadPath: folder });
  await resize(height);
  await tab.visit(tab.address, ".dog");
  await resize(2 * height - Math.round((await boxOf(tab, ".stage")).height));
}

const boxOf = (tab, selector) =>
  tab.run((it) => document.querySelector(it).getBoundingClientRect().toJSON(), selector);

const click = (tab, label) =>
  tab.run((it) => document.querySelector(`[aria-label^="${it}"]`).click(), label);

// Four bytes for each pixel, row by row.
async function pixelsOf(tab, png) {
  const bytes = await tab.run(async (base64) => {
    const bitmap = await createImageBitmap(new Blob([Uint8Array.from(atob(base64), (it) => it.charCodeAt())]));
    const pen = new OffscreenCanvas(bitmap.width, bitmap.height).getContext("2d");
    pen.drawImage(bitmap, 0, 0);
    const { data } = pen.getImageData(0, 0, bitmap.width, bitmap.height);
    return btoa(Array.from(data, (it) => String.fromCharCode(it)).join(""));
  }, png);
  return Buffer.from(bytes, "base64");
}

async function savedAndViewed(tab) {
  rmSync(file, { force: true });
  await click(tab, "Save picture");
  while (!existsSync(file)) await sleep(20);
  execFileSync(thumbnailer, ["-s", `${width}`, file, `${folder}/viewed.png`]);
  return pixelsOf(tab, readFileSync(`${folder}/viewed.png`, "base64"));
}

async function sampleHasItsColors(tab) {
  const viewed = await savedAndViewed(tab);
  const colors = ["e8443a", "3570e0", "ffcf33", "2a9d55", "ff9cc6", "9560de", "ff8c2b", "1fc2b4", "fffdf6"];

  // All nine leashes go through this part of the trunk, and nothing else is there.
  const seen = new Set();
  for (let y = 300; y < 430; y++) {
    for (let x = 200; x < 400; x++) seen.add(viewed.toString("hex", 4 * (y * width + x), 4 * (y * width + x) + 3));
  }

  assert.deepEqual(colors.filter((it) => !seen.has(it)), [], "these leashes aren't painted");
}

try {
  await withBrowser(folder, async (tab) => {
    await openSample(tab);
    await sampleHasItsColors(tab);
  });
} finally {
  rmSync(folder, { recursive: true, force: true, maxRetries: 5 });
}
