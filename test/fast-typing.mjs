#!/usr/bin/env node
// Types a large move into the built page in Chromium, without waiting between keys, and checks that
// each one took effect, in order. A page test can't show this, since it lets the page settle after
// every key.
import assert from "node:assert/strict";
import { spawn } from "node:child_process";
import { once } from "node:events";
import { mkdtempSync, readFile } from "node:fs";
import { rm } from "node:fs/promises";
import { createServer } from "node:http";
import { tmpdir } from "node:os";
import { join } from "node:path";
import { setTimeout as sleep } from "node:timers/promises";

const machineCount = Number(process.env.MACHINES ?? 220);
const timeLimit = 240_000;

const [right, up, down, left] = ["ArrowRight", "ArrowUp", "ArrowDown", "ArrowLeft"];

// Without a key's code, Chromium tells the page about it but doesn't edit the field.
const keyCodes = {
  Backspace: 8, Tab: 9, Enter: 13, Escape: 27, [left]: 37, [up]: 38, [right]: 39, [down]: 40,
};
const modifierBits = { Control: 2, Shift: 8 };

// A turn is the keys that are pressed for one box, and the steps that they should leave in the log.
// A key that should record nothing is followed by one whose step depends on it.
const turn = (keys, ...steps) => ({ keys, steps });

function waysToCheckIn(tag, previous) {
  const typed = [...tag, "Enter"];
  const checkedIn = `check_in ${tag}`;
  return [
    turn(typed, checkedIn),
    // The focus is elsewhere, or the report is open.
    turn(["Tab", ...typed], checkedIn),
    turn([...tag, "Tab", "Enter"], checkedIn),
    turn([...tag.slice(0, -1), "Tab", "Shift+Tab", tag.at(-1), "Enter"], checkedIn),
    turn(["F4", ...typed], checkedIn),
    // A slip is mended, or dropped.
    turn([...tag, "9", "Backspace", "Enter"], checkedIn),
    turn([...tag, "9", "Tab", "Backspace", "Enter"], checkedIn),
    turn(["9", "9", left, ...typed], checkedIn),
    turn(["9", "9", "Escape", ...typed], checkedIn),
    // The wrong box, or a grade of damage too many, is undone.
    turn([..."1000", "Enter", left, ...typed], checkedIn),
    turn([...typed, down, down, left], checkedIn, `record_damage ${tag}`),
    turn([...typed, ...previous, down], checkedIn, `record_damage ${previous}`),
    // A box is given up for lost and turns up, or is set aside by mistake.
    turn([...tag, "F9", ...typed], `write_off ${tag}`, checkedIn),
    turn([...typed, "F9", down, left, left], checkedIn),
    // A machine is put back, and a second F10 does nothing.
    turn([...typed, "F9", "F10", "F10"], checkedIn, `write_off ${tag}`, `put_back ${tag}`),
    // An ambiguous or unknown tag clears the sign, and a repeated one puts its machine there.
    turn([...typed, ..."07", "Enter", down], checkedIn),
    turn([...typed, ..."999", "Enter", down], checkedIn),
    turn([...typed, ...previous, "Enter", down], checkedIn, `record_damage ${previous}`),
  ];
}

function waysToSendIn(tag) {
  const sentIn = `send_in ${tag}`;
  return [
    turn([right], sentIn),
    turn([...tag, right], sentIn),
    turn([right, up], sentIn, `mark_running ${tag}`),
    turn([right, ..."07", right, ...tag, up], sentIn, `mark_running ${tag}`),
    turn([right, up, left], sentIn),
    turn([right, left, down, right], `record_damage ${tag}`, sentIn),
  ];
}

// The machines come off in the worst order, so all but the last are parked and then sent in.
function wholeMove(tags) {
  const pick = (ways, n) => ways[n % ways.length];
  return [
    ...tags.toReversed().map((tag, n, arrivals) => pick(waysToCheckIn(tag, arrivals.at(n - 1)), n)),
    ...tags.slice(1).map((tag, n) => pick(waysToSendIn(tag), n)),
  ];
}

function serveSite() {
  return createServer((request, response) => {
    const { pathname } = new URL(request.url, "http://127.0.0.1");
    readFile(join(process.env.SITE, pathname === "/" ? "index.html" : pathname), (error, body) => {
      const type = pathname.endsWith(".js") ? "text/javascript" : "text/html";
      response.writeHead(error ? 404 : 200, { "content-type": type }).end(body);
    });
  }).listen(0, "127.0.0.1");
}

// Returns a function that calls the browser's DevTools protocol, over its pipes.
function connect(browser) {
  const pending = [];
  let unread = "";
  browser.stdio[4].setEncoding("utf8").on("data", (text) => {
    const messages = (unread + text).split("\0");
    unread = messages.pop();
    for (const { id, result } of messages.map((it) => JSON.parse(it))) pending[id]?.resolve(result);
  });
  browser.on("exit", () => pending.forEach((call) => call.reject(new Error("Chromium stopped"))));
  return (method, params, sessionId) => new Promise((resolve, reject) => {
    const id = pending.push({ resolve, reject }) - 1;
    browser.stdio[3].write(JSON.stringify({ id, method, params, sessionId }) + "\0");
  });
}

async function openPage(call, url) {
  const { targetId } = await call("Target.createTarget", { url });
  const { sessionId } = await call("Target.attachToTarget", { targetId, flatten: true });
  const send = (method, params) => call(method, params, sessionId);
  const read = async (expression) => (await send("Runtime.evaluate", { expression }))?.result.value;
  return {
    read,
    paste: (text) => send("Input.insertText", { text }),
    press(keys) {
      const [key, held] = keys.split("+").reverse();
      return send("Input.dispatchKeyEvent", {
        type: "keyDown", key, modifiers: modifierBits[held], windowsVirtualKeyCode: keyCodes[key],
        text: key.length === 1 ? key : { Enter: "\r" }[key],
      });
    },
    async waitFor(expression) {
      while (!(await read(expression))) await sleep(50);
    },
  };
}

async function startMove(page, tags) {
  // Each machine needs the one before it, which is the most work for the page.
  const rows = tags.map((tag, n) => `T-${tag},m${n},${n % 12},${n},${n ? `m${n - 1}` : ""},s${n}`);
  await page.waitFor("document.activeElement.id === 'tag'");
  await page.press("F2");
  await page.waitFor("document.activeElement.selectionEnd > document.activeElement.selectionStart");
  await page.paste(["tag,name,rack,slot,needs,services", ...rows].join("\n"));
  await page.press("Control+Enter");
  await page.waitFor("document.activeElement.id === 'tag'");
}

async function typeWholeMove(page) {
  const tags = Array.from({ length: machineCount }, (_, n) => `${1000 + n}`);
  await startMove(page, tags);

  const turns = wholeMove(tags);
  const keys = turns.flatMap((it) => it.keys);
  const started = Date.now();
  await Promise.all(keys.map((key) => page.press(key)));
  console.log(`${keys.length} keys took ${Date.now() - started} ms`);

  const saved = "Object.entries(localStorage).find(([key]) => key.endsWith('move'))[1]";
  const { log, manifest } = JSON.parse(await page.read(saved));
  assert.deepEqual(
    log.map((step) => `${step.action} ${manifest.machines[step.machine].tag.replace("T-", "")}`),
    turns.flatMap((it) => it.steps),
  );
}

const server = serveSite();
await once(server, "listening");
const address = `http://127.0.0.1:${server.address().port}`;
const profile = mkdtempSync(join(tmpdir(), "fast-typing-"));
const flags = ["--headless", "--remote-debugging-pipe", `--user-data-dir=${profile}`];
// Chromium has no sandbox for root. All that it opens here is this project's page.
if (process.getuid() === 0) flags.push("--no-sandbox");
const browser = spawn(process.env.CHROME_PATH || "chromium", flags, {
  stdio: ["ignore", "ignore", "ignore", "pipe", "pipe"],
  timeout: timeLimit,
});
const exited = once(browser, "exit");
try {
  await typeWholeMove(await openPage(connect(browser), address));
} finally {
  browser.kill();
  await exited;
  server.close();
  // Chromium's helpers may still be writing here. Unlike rmSync, rm looks again when it retries.
  await rm(profile, { recursive: true, force: true, maxRetries: 10 });
}
