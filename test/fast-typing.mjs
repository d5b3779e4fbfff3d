#!/usr/bin/env node
// Types a large move into the built page in Chromium, without waiting between keys, and checks that
// each one took effect, in order. A page test can't show this, since it lets the page settle after
// every key.
import assert from "node:assert/strict";
import { spawn } from "node:child_process";
import { once } from "node:events";
import { mkdtempSync, readFile, rmSync } from "node:fs";
import { createServer } from "node:http";
import { tmpdir } from "node:os";
import { join } from "node:path";
import { setTimeout as sleep } from "node:timers/promises";

const machineCount = 300;
const timeLimit = 240_000;

function serveSite() {
  return createServer((request, response) => {
    const { pathname } = new URL(request.url, "http://127.0.0.1");
    readFile(join(process.env.SITE, pathname === "/" ? "index.html" : pathname), (error, body) => {
      const type = pathname.endsWith(".js") ? "text/javascript" : "text/html";
      response.writeHead(error ? 404 : 200, { "content-type": type }).end(body);
    });
  }).listen(0, "127.0.0.1");
}

// Returns a function that calls the browser's DevTools protocol, over its pipes.
function connect(browser) {
  const pending = [];
  let unread = "";
  browser.stdio[4].setEncoding("utf8").on("data", (text) => {
    const messages = (unread + text).split("\0");
    unread = messages.pop();
    for (const { id, result } of messages.map((it) => JSON.parse(it))) pending[id]?.resolve(result);
  });
  browser.on("exit", () => pending.forEach((call) => call.reject(new Error("Chromium stopped"))));
  return (method, params, sessionId) => new Promise((resolve, reject) => {
    const id = pending.push({ resolve, reject }) - 1;
    browser.stdio[3].write(JSON.stringify({ id, method, params, sessionId }) + "\0");
  });
}

async function openPage(call, url) {
  const { targetId } = await call("Target.createTarget", { url });
  const { sessionId } = await call("Target.attachToTarget", { targetId, flatten: true });
  const send = (method, params) => call(method, params, sessionId);
  const read = async (expression) => (await send("Runtime.evaluate", { expression }))?.result.value;
  return {
    read,
    paste: (text) => send("Input.insertText", { text }),
    press: (key, modifiers = 0) => send("Input.dispatchKeyEvent", {
      type: "keyDown", key, modifiers, text: key.length === 1 ? key : undefined,
    }),
    async waitFor(expression) {
      while (!(await read(expression))) await sleep(50);
    },
  };
}

async function startMove(page, tags) {
  const control = 2;
  // Each machine needs the one before it, which is the most work for the page.
  const rows = tags.map((tag, n) => `T-${tag},m${n},${n % 12},${n},${n ? `m${n - 1}` : ""},s${n}`);
  await page.waitFor("document.activeElement.id === 'tag'");
  await page.press("F2");
  await page.waitFor("document.activeElement.selectionEnd > document.activeElement.selectionStart");
  await page.paste(["tag,name,rack,slot,needs,services", ...rows].join("\n"));
  await page.press("Enter", control);
  await page.waitFor("document.activeElement.id === 'tag'");
}

async function typeWholeMove(page) {
  const tags = Array.from({ length: machineCount }, (_, n) => `${1000 + n}`);
  await startMove(page, tags);

  // Some tags are begun with the focus elsewhere, or with the report open.
  const detours = { 7: ["Tab"], 19: ["F4"] };
  const arrivals = tags.toReversed();
  const keys = [
    ...arrivals.flatMap((tag, n) => [...(detours[n % 25] ?? []), ...tag, "Enter"]),
    ...tags.slice(1).map(() => "ArrowRight"),
  ];
  const started = Date.now();
  await Promise.all(keys.map((key) => page.press(key)));
  console.log(`${keys.length} keys took ${Date.now() - started} ms`);

  const saved = "Object.entries(localStorage).find(([key]) => key.endsWith('move'))[1]";
  const { log, manifest } = JSON.parse(await page.read(saved));
  assert.deepEqual(log.map((step) => `${step.action} ${manifest.machines[step.machine].tag}`), [
    ...arrivals.map((tag) => `check_in T-${tag}`),
    ...tags.slice(1).map((tag) => `send_in T-${tag}`),
  ]);
}

const server = serveSite();
await once(server, "listening");
const address = `http://127.0.0.1:${server.address().port}`;
const profile = mkdtempSync(join(tmpdir(), "fast-typing-"));
const flags = ["--headless", "--remote-debugging-pipe", `--user-data-dir=${profile}`];
// Chromium has no sandbox for root. All that it opens here is this project's page.
if (process.getuid() === 0) flags.push("--no-sandbox");
const browser = spawn(process.env.CHROME_PATH || "chromium", flags, {
  stdio: ["ignore", "ignore", "ignore", "pipe", "pipe"],
  timeout: timeLimit,
});
const exited = once(browser, "exit");
try {
  await typeWholeMove(await openPage(connect(browser), address));
} finally {
  browser.kill();
  await exited;
  server.close();
  rmSync(profile, { recursive: true, force: true, maxRetries: 10 });
}
