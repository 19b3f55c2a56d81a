#!/usr/bin/env node
// What was saved a few seconds before the browser is killed, as by a flat battery, is still there.
import { setTimeout as sleep } from "node:timers/promises";
import { heading, in_browser, stage, stop_serving } from "./chromium.mjs";

const weight = `document.querySelector("[aria-label='Fruit 1 fresh']")`;

await in_browser(async (tab) => {
  await tab.visit("/orchards/kandara");
  await tab.expect(stage, "Sampled");
  await tab.run(`document.querySelector("[aria-label^='Clear for picking']").click()`);
  await tab.expect(stage, "Cleared");

  await tab.visit("/orchards/tetu/weigh");
  await tab.expect(heading, "Weigh a sample");
  await tab.run(`${weight}.focus(), document.execCommand("insertText", false, "21.5")`);
  await tab.expect(`document.body.innerText.includes("Discard sheet")`, true);
  await sleep(3000);
}, { is_killed: true });

await in_browser(async (tab) => {
  await tab.visit("/orchards/tetu/weigh");
  await tab.expect(`${weight}?.value`, "21.5");
  await tab.visit("/orchards/kandara");
  await tab.expect(stage, "Cleared");
});

await stop_serving();
