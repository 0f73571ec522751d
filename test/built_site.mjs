#!/usr/bin/env node
// Drives the built site in Chromium, for what a page test doesn't have: colors, a service worker
// and a clock that jumps.
import assert from "node:assert/strict";
import { spawn } from "node:child_process";
import { once } from "node:events";
import { mkdtempSync, readFileSync, rmSync } from "node:fs";
import { createServer } from "node:http";
import { tmpdir } from "node:os";
import { extname, join } from "node:path";
import { setTimeout as sleep } from "node:timers/promises";

const { SITE, CHROME, CHROME_PATH } = process.env;
const types = { ".html": "text/html", ".js": "text/javascript", ".css": "text/css" };

const server = createServer((request, response) => {
  const path = join(SITE, request.url === "/" ? "index.html" : request.url.split("?")[0]);
  try {
    const body = readFileSync(path);
    response.writeHead(200, { "content-type": types[extname(path)] ?? "text/plain" }).end(body);
  } catch {
    response.writeHead(404).end();
  }
}).listen(0, "127.0.0.1");
await once(server, "listening");
const url = `http://127.0.0.1:${server.address().port}/`;

// It loads only this site, and Chromium's sandbox won't start in a container.
const profile = mkdtempSync(join(tmpdir(), "summit-"));
const flags = ["--headless", "--no-sandbox", "--remote-debugging-pipe", `--user-data-dir=${profile}`];
const chromium = spawn(CHROME || CHROME_PATH || "chromium", flags, {
  stdio: ["ignore", "ignore", "ignore", "pipe", "pipe"],
  env: { ...process.env, TZ: "UTC" },
  timeout: 240_000,
});
const exited = once(chromium, "exit");

const waiting = new Map();
let unread = "", lastId = 0, sessionId;
chromium.stdio[4].setEncoding("utf8").on("data", (chunk) => {
  const messages = (unread + chunk).split("\0");
  unread = messages.pop();
  for (const reply of messages.map((text) => JSON.parse(text))) waiting.get(reply.id)?.(reply.result);
});

function send(method, params) {
  const id = ++lastId;
  chromium.stdio[3].write(JSON.stringify({ id, method, params, sessionId }) + "\0");
  const reply = new Promise((resolve) => waiting.set(id, resolve));
  return Promise.race([reply, exited.then(() => assert.fail("Chromium has gone"))]);
}

// Runs a function in the page until it returns something true.
async function until(inPage, ...args) {
  const expression = `(${inPage})(...${JSON.stringify(args)})`;
  for (let tries = 0; tries < 600; tries++, await sleep(50)) {
    const value = (await send("Runtime.evaluate", { expression, returnByValue: true }))?.result.value;
    if (value) return value;
  }
  assert.fail(`this never came true: ${expression}`);
}

const see = (text) => until((text) => document.body.innerText.includes(text), text);

const click = (label) => until((label) => {
  [...document.querySelectorAll("button:enabled")]
    .find((button) => (button.ariaLabel ?? button.textContent.trim()) === label)
    .click();
  return true;
}, label);

const type = (label, value) => until((label, value) => {
  const field = [...document.querySelectorAll("input, select")]
    .find((field) => (field.ariaLabel ?? field.labels[0].textContent.trim()) === label);
  field.value = value;
  return ["input", "change"].map((name) => field.dispatchEvent(new Event(name, { bubbles: true })));
}, label, value);

async function openAt(time) {
  const source = `Date.now = () => ${Date.parse(`2027-03-02T${time}Z`)}`;
  await send("Page.addScriptToEvaluateOnNewDocument", { source });
  await send("Page.navigate", { url });
}

async function redFigures(selector) {
  const fills = await until(
    (selector) => [...document.querySelectorAll(selector)].map((it) => getComputedStyle(it).fill),
    selector,
  );
  return fills.map((fill) => {
    const [red, green, blue] = fill.match(/\d+/g).map(Number);
    return red > Math.max(green, blue) + 100;
  });
}

async function startWithThirteen() {
  await openAt("16:00");
  await click("My own day");
  await type("Last cabin down", "17:05");
  await type("Minutes between cabins", "10");
  await type("Cabin capacity", "6");
  await type("Minutes for people to come when called", "20");
  await click("Start counting");
  for (const many of ["Five", "Five", "One", "One", "One"]) await click(`${many} more got off`);
  await click("Confirm arrival");
  await see("Start calling people in at 16:25");
}

async function aClockThatResetsIsPointedOut() {
  const setPhone = (local) => until((ms) => (Date.now = () => ms)(), Date.parse(`${local}Z`));
  await setPhone("2000-01-01T00:00");
  await see("It says January 1, 2000, 00:00, and the log has March 2, 16:00.");
  await setPhone("2027-03-02T17:10");
  await see("13 still on the mountain");
  await until(() => !document.body.innerText.includes("behind the log"));
}

async function whoeverWontFitIsRed() {
  await openAt("16:46");
  await see("1 won’t fit");
  for (const value of ["light", "dark"]) {
    await send("Emulation.setEmulatedMedia", { features: [{ name: "prefers-color-scheme", value }] });
    assert.deepEqual(await redFigures(".left-over .figure"), [true]);
    assert.deepEqual(await redFigures(".cabin .figure"), Array(12).fill(false));
  }
}

async function opensWithoutASignal() {
  await until(() => {
    navigator.serviceWorker.ready.then(() => (window.isInstalled = true));
    return window.isInstalled;
  });
  server.close();
  server.closeAllConnections();
  await openAt("16:47");
  await see("16:47");
  await see("13 up top");
}

try {
  const { targetId } = await send("Target.createTarget", { url: "about:blank" });
  ({ sessionId } = await send("Target.attachToTarget", { targetId, flatten: true }));
  await send("Page.enable");
  await startWithThirteen();
  await aClockThatResetsIsPointedOut();
  await whoeverWontFitIsRed();
  await opensWithoutASignal();
} finally {
  server.close();
  chromium.kill();
  await exited;
  rmSync(profile, { recursive: true, force: true, maxRetries: 10 });
}
