// What the scripts here share: a server for the built site, and a Chromium to open it in.
import assert from "node:assert/strict";
import { spawn, spawnSync } from "node:child_process";
import { once } from "node:events";
import { mkdtempSync, readFileSync, rmSync, statSync, writeFileSync } from "node:fs";
import { createServer } from "node:http";
import { tmpdir } from "node:os";
import { extname, join } from "node:path";
import { setTimeout as sleep } from "node:timers/promises";

const { SITE, SKIP_FILE, CHROME, CHROME_PATH } = process.env;

const types = { ".html": "text/html", ".js": "text/javascript", ".css": "text/css", ".svg": "image/svg+xml" };

// Nothing may come from the browser's ordinary cache, which would hide a file that wasn't kept.
function serve(request, response) {
  let file = join(SITE, new URL(request.url, origin).pathname);
  if (!statSync(file, { throwIfNoEntry: false })?.isFile()) file = join(SITE, "index.html");
  response.writeHead(200, {
    "content-type": types[extname(file)] ?? "application/octet-stream",
    "cache-control": "no-store",
  });
  response.end(readFileSync(file));
}

// Runs `steps` in a new browser's tab, through the DevTools protocol, and then closes the browser.
// Each browser has what the ones before it saved.
export async function in_browser(steps, { is_killed = false } = {}) {
  const flags = ["--headless", "--no-sandbox", "--remote-debugging-pipe", "--disable-background-networking"];
  const browser = spawn(program, [...flags, `--user-data-dir=${profile}`], {
    stdio: ["ignore", "ignore", "ignore", "pipe", "pipe"],
    timeout: 120_000,
    detached: is_killed, // It then has a process group of its own to kill.
  });
  const exited = once(browser, "exit");
  const waiting = new Map();
  let last_id = 0, unread = "";
  browser.stdio[4].setEncoding("utf8").on("data", (chunk) => {
    const messages = (unread + chunk).split("\0");
    unread = messages.pop();
    for (const message of messages.map((text) => JSON.parse(text))) waiting.get(message.id)?.(message.result);
  });

  function send(method, params, sessionId) {
    browser.stdio[3].write(JSON.stringify({ id: ++last_id, method, params, sessionId }) + "\0");
    const reply = new Promise((resolve) => waiting.set(last_id, resolve));
    return Promise.race([reply, exited.then(() => assert.fail(`Chromium ended during ${method}`))]);
  }

  try {
    const { targetId } = await send("Target.createTarget", { url: "about:blank" });
    const { sessionId } = await send("Target.attachToTarget", { targetId, flatten: true });
    const run = async (expression) =>
      (await send("Runtime.evaluate", { expression, awaitPromise: true }, sessionId))?.result.value;
    await steps({
      run,
      async visit(address) {
        const { errorText } = await send("Page.navigate", { url: origin + address }, sessionId);
        assert.equal(errorText, undefined, `${address} didn't open: ${errorText}`);
      },
      async expect(expression, wanted) {
        const deadline = Date.now() + 20_000;
        while (Date.now() < deadline && (await run(expression)) !== wanted) await sleep(50);
        assert.equal(await run(expression), wanted, `${expression} at ${await run("location.href")}`);
      },
    });
  } finally {
    if (is_killed) process.kill(-browser.pid, "SIGKILL");
    else await send("Browser.close").catch(() => {});
    await exited;
  }
}

const program = [CHROME, CHROME_PATH, "chromium", "chromium-browser", "google-chrome"]
  .find((name) => name && spawnSync(name, ["--version"]).status === 0);
if (!program) {
  writeFileSync(SKIP_FILE, "Chromium wasn't found");
  process.exit(0);
}

const profile = mkdtempSync(join(tmpdir(), "clearance-"));
process.on("exit", () => rmSync(profile, { recursive: true, force: true, maxRetries: 5 }));

const server = createServer(serve).listen(0, "127.0.0.1");
await once(server, "listening");
const origin = `http://127.0.0.1:${server.address().port}`;

export async function stop_serving() {
  server.close().closeAllConnections();
  await assert.rejects(fetch(origin));
}

export const heading = `document.querySelector("h1")?.textContent`;
export const stage = `document.querySelector(".stepper [aria-current]")?.textContent`;
