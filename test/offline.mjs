#!/usr/bin/env node
// The built page opens with no signal, after one visit to its first screen. Page tests have no
// service worker, so this drives Chromium itself.
import assert from "node:assert/strict";
import { spawn, spawnSync } from "node:child_process";
import { once } from "node:events";
import { mkdtempSync, readFileSync, rmSync, statSync, writeFileSync } from "node:fs";
import { createServer } from "node:http";
import { tmpdir } from "node:os";
import { extname, join } from "node:path";
import { setTimeout as sleep } from "node:timers/promises";

const { SITE, SKIP_FILE, CHROME, CHROME_PATH } = process.env;

const headings = {
  "/": "Picking clearance",
  "/sampling": "Sampling",
  "/supply": "Weekly supply",
  "/buyers": "Buyers",
  "/records": "Records",
  "/orchards/gatanga": "Gatanga Valley",
  "/orchards/gatanga/weigh": "Weigh a sample",
  "/orchards/gatanga/samples/2001-01-01": "There's no such sample",
};

const types = { ".html": "text/html", ".js": "text/javascript", ".css": "text/css", ".svg": "image/svg+xml" };

// Nothing may come from the browser's ordinary cache, which would hide a file that wasn't kept.
function serve(request, response) {
  let file = join(SITE, new URL(request.url, origin).pathname);
  if (!statSync(file, { throwIfNoEntry: false })?.isFile()) file = join(SITE, "index.html");
  response.writeHead(200, {
    "content-type": types[extname(file)] ?? "application/octet-stream",
    "cache-control": "no-store",
  });
  response.end(readFileSync(file));
}

// Runs `steps` in a new browser's tab, through the DevTools protocol, and then closes the browser.
async function in_browser(program, profile, steps) {
  const flags = ["--headless", "--no-sandbox", "--remote-debugging-pipe", "--disable-background-networking"];
  const browser = spawn(program, [...flags, `--user-data-dir=${profile}`], {
    stdio: ["ignore", "ignore", "ignore", "pipe", "pipe"],
    timeout: 120_000,
  });
  const exited = once(browser, "exit");
  const waiting = new Map();
  let last_id = 0, unread = "";
  browser.stdio[4].setEncoding("utf8").on("data", (chunk) => {
    const messages = (unread + chunk).split("\0");
    unread = messages.pop();
    for (const message of messages.map((text) => JSON.parse(text))) waiting.get(message.id)?.(message.result);
  });

  function send(method, params, sessionId) {
    browser.stdio[3].write(JSON.stringify({ id: ++last_id, method, params, sessionId }) + "\0");
    const reply = new Promise((resolve) => waiting.set(last_id, resolve));
    return Promise.race([reply, exited.then(() => assert.fail(`Chromium ended during ${method}`))]);
  }

  try {
    const { targetId } = await send("Target.createTarget", { url: "about:blank" });
    const { sessionId } = await send("Target.attachToTarget", { targetId, flatten: true });
    const run = async (expression) =>
      (await send("Runtime.evaluate", { expression, awaitPromise: true }, sessionId))?.result.value;
    await steps({
      run,
      async visit(address) {
        const { errorText } = await send("Page.navigate", { url: origin + address }, sessionId);
        assert.equal(errorText, undefined, `${address} didn't open: ${errorText}`);
      },
      async expect(expression, wanted) {
        const deadline = Date.now() + 20_000;
        while (Date.now() < deadline && (await run(expression)) !== wanted) await sleep(50);
        assert.equal(await run(expression), wanted, `${expression} at ${await run("location.href")}`);
      },
    });
  } finally {
    await send("Browser.close").catch(() => {});
    await exited;
  }
}

const program = [CHROME, CHROME_PATH, "chromium", "chromium-browser", "google-chrome"]
  .find((name) => name && spawnSync(name, ["--version"]).status === 0);
if (!program) {
  writeFileSync(SKIP_FILE, "Chromium wasn't found");
  process.exit(0);
}

const heading = `document.querySelector("h1")?.textContent`;
const stage = `document.querySelector(".stepper [aria-current]")?.textContent`;
const profile = mkdtempSync(join(tmpdir(), "offline-"));
const server = createServer(serve).listen(0, "127.0.0.1");
await once(server, "listening");
const origin = `http://127.0.0.1:${server.address().port}`;
try {
  await in_browser(program, profile, async (tab) => {
    await tab.visit("/");
    await tab.expect(heading, headings["/"]);
    await tab.expect(`navigator.serviceWorker.getRegistration().then(it => it?.active?.state)`, "activated");
  });

  server.close().closeAllConnections();
  await assert.rejects(fetch(origin));
  await in_browser(program, profile, async (tab) => {
    for (const [address, title] of Object.entries(headings)) {
      await tab.visit(address);
      await tab.expect(heading, title);
    }

    await tab.expect(`fetch("/avocado.svg").then(response => response.ok)`, true);

    // Work that's done offline is kept.
    await tab.visit("/orchards/kandara");
    await tab.expect(stage, "Sampled");
    await tab.run(`document.querySelector("[aria-label^='Clear for picking']").click()`);
    await tab.expect(stage, "Cleared");
    await tab.visit("/");
    await tab.expect(`document.querySelector("[data-stage=cleared] [data-orchard=kandara]") !== null`, true);
  });
} finally {
  server.close().closeAllConnections();
  rmSync(profile, { recursive: true, force: true, maxRetries: 5 });
}
