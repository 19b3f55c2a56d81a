#!/usr/bin/env node
// The built page opens with no signal, after one visit to its first screen. Page tests have no
// service worker, so this drives Chromium itself.
import { heading, in_browser, stage, stop_serving } from "./chromium.mjs";

const headings = {
  "/": "Picking clearance",
  "/sampling": "Sampling",
  "/supply": "Weekly supply",
  "/buyers": "Buyers",
  "/records": "Records",
  "/orchards/gatanga": "Gatanga Valley",
  "/orchards/gatanga/weigh": "Weigh a sample",
  "/orchards/gatanga/samples/2001-01-01": "There's no such sample",
};

await in_browser(async (tab) => {
  await tab.visit("/");
  await tab.expect(heading, headings["/"]);
  await tab.expect(`navigator.serviceWorker.getRegistration().then(it => it?.active?.state)`, "activated");
});

await stop_serving();
await in_browser(async (tab) => {
  for (const [address, title] of Object.entries(headings)) {
    await tab.visit(address);
    await tab.expect(heading, title);
  }

  await tab.expect(`fetch("/avocado.svg").then(response => response.ok)`, true);

  // Work that's done offline is kept.
  await tab.visit("/orchards/kandara");
  await tab.expect(stage, "Sampled");
  await tab.run(`document.querySelector("[aria-label^='Clear for picking']").click()`);
  await tab.expect(stage, "Cleared");
  await tab.visit("/");
  await tab.expect(`document.querySelector("[data-stage=cleared] [data-orchard=kandara]") !== null`, true);
});
