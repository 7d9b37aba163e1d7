#!/usr/bin/env node
// Prints the built page's color sheet to PDF in Chromium, since a page test can't split it into
// sheets of paper.
import assert from "node:assert/strict";
import { spawn } from "node:child_process";
import { once } from "node:events";
import { mkdtempSync, readFileSync, rmSync } from "node:fs";
import { createServer } from "node:http";
import { tmpdir } from "node:os";
import { extname, join } from "node:path";
import { setTimeout as sleep } from "node:timers/promises";

const a4 = { paperWidth: 8.27, paperHeight: 11.69 };
const a5 = { paperWidth: 5.83, paperHeight: 8.27 };
const letter = { paperWidth: 8.5, paperHeight: 11 };

const types = { ".html": "text/html", ".js": "text/javascript", ".svg": "image/svg+xml" };
const server = createServer((request, response) => {
  const file = join(process.env.SITE, request.url === "/" ? "index.html" : request.url);
  try {
    const body = readFileSync(file);
    response.writeHead(200, { "content-type": types[extname(file)] ?? "text/plain" }).end(body);
  } catch {
    response.writeHead(404).end();
  }
}).listen(0, "127.0.0.1");
await once(server, "listening");
const url = `http://127.0.0.1:${server.address().port}/`;

const profile = mkdtempSync(join(tmpdir(), "print-sheet-"));
const chromium = spawn(
  process.env.CHROME ?? process.env.CHROME_PATH ?? "chromium",
  ["--headless", "--no-sandbox", "--remote-debugging-pipe", `--user-data-dir=${profile}`],
  { stdio: ["ignore", "ignore", "ignore", "pipe", "pipe"], timeout: 180_000 },
);

// Chromium takes commands on one pipe and answers on another, each ended by a zero byte.
const waiting = new Map();
let unread = "", sessionId;
chromium.stdio[4].setEncoding("utf8").on("data", text => {
  const messages = (unread + text).split("\0");
  unread = messages.pop();
  for (const message of messages.map(it => JSON.parse(it))) waiting.get(message.id)?.(message);
});
const closed = once(chromium, "close");

async function send(method, params = {}) {
  const id = waiting.size + 1;
  const reply = new Promise(resolve => waiting.set(id, resolve));
  chromium.stdio[3].write(JSON.stringify({ id, sessionId, method, params }) + "\0");
  const { result, error } = await Promise.race([reply, closed.then(() => ({ error: "closed" }))]);
  assert.equal(error, undefined);
  return result;
}

// Runs this in the page until it's true.
async function until(expression) {
  while ((await send("Runtime.evaluate", { expression })).result.value !== true) await sleep(50);
}

async function click(label) {
  await until(`[...document.querySelectorAll("button")]
    .filter(it => it.textContent.trim() === "${label}").slice(0, 1).map(it => it.click()).length > 0`);
}

// Opens the page on a design of this many lines, whose threads take turns.
async function openSteps(steps) {
  const drawings = Array.from({ length: steps }, (_, i) => ({
    nodes: [0, 20].map(x => ({ at: { x, y: i * 5 }, is_corner: true })),
    is_closed: false,
    style: "running",
  }));
  const clips = drawings.map((_, shape) => ({
    name: "Line", thread: ["gold", "navy"][shape % 2], shape, start: 0, end: 1, count: 1,
    is_reversed: false,
  }));
  const text = JSON.stringify({ title: "Lines", max_length: 40, drawings, clips });
  await until(`localStorage.design = ${JSON.stringify(text)}, window.isOld = true`);
  await send("Page.reload");
  await until(`!window.isOld && document.querySelectorAll(".clip-row").length === ${steps}`);
}

// The pages that a tagged part of a PDF is on. Its kids are other parts, or refer to a page.
function pagesOf(id, objects) {
  const part = objects.get(id).replace(/\/P \d+ 0 R/, "");
  return [...part.matchAll(/(\/Pg )?(\d+) 0 R/g)]
    .flatMap(([, isPage, other]) => isPage ? [other] : pagesOf(other, objects));
}

// Returns how many pages the sheet takes, having checked that it has every step and no empty page.
async function print(steps, paper) {
  await click("Color sheet");
  await until(`document.querySelectorAll("dialog .thread").length === ${steps}`);
  const { data } = await send("Page.printToPDF", { ...paper, generateTaggedPDF: true });
  await click("Close");
  await until(`!document.querySelector("dialog.color-sheet")`);

  const pdf = Buffer.from(data, "base64").toString("latin1");
  const objects = new Map([...pdf.matchAll(/^(\d+) 0 obj\n(.*?)^endobj/gms)].map(it => [it[1], it[2]]));
  const idsWith = words => [...objects.keys()].filter(id => objects.get(id).includes(words));
  const [pages, rows] = [idsWith("<</Type /Page\n"), idsWith("/S /TR\n")];
  assert.equal(rows.length, 1 + steps, "a row of headings, and one for each step");

  const used = rows.flatMap(row => pagesOf(row, objects));
  const empty = pages.findIndex((page, i) => i > 0 && !used.includes(page));
  assert.equal(empty, -1, `page ${empty + 1} is empty, with ${steps} steps`);
  return pages.length;
}

try {
  const { targetId } = await send("Target.createTarget", { url });
  ({ sessionId } = await send("Target.attachToTarget", { targetId, flatten: true }));

  await click("Regroup to 9 changes");
  await click("Use this order");
  assert.equal(await print(10, a4), 1);

  await openSteps(1);
  for (const paper of [a4, letter]) assert.equal(await print(1, paper), 1);

  await openSteps(60);
  for (const paper of [a4, letter]) assert.ok(await print(60, paper) > 1);

  // Some of these only just fill a page, and the narrow paper gets the phone's layout.
  for (let steps = 2; steps <= 24; steps++) {
    await openSteps(steps);
    for (const paper of [a4, letter, { ...a4, landscape: true }, a5]) await print(steps, paper);
  }
} finally {
  chromium.kill();
  await closed;
  server.close();
  rmSync(profile, { recursive: true, force: true, maxRetries: 10 });
}
