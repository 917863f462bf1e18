#!/usr/bin/env node
// Times the built page in Chromium on a large catalog, with and without "Antes".
//
//     stet build && slow/large_catalog.mjs site/tmp/site [products]
import { spawn } from "node:child_process";
import { once } from "node:events";
import fs from "node:fs";
import http from "node:http";
import os from "node:os";
import path from "node:path";
import { setTimeout as sleep } from "node:timers/promises";

const [site = process.env.SITE, count = 2000] = process.argv.slice(2);
const key_gap = 200; // Five keys a second.

// Day 1 is today.
const day = (number) =>
  Math.floor((Date.now() - new Date().getTimezoneOffset() * 60_000) / 86_400_000) + number - 1;

const products = Array.from({ length: count }, (_, i) => ({
  sku: `${7_501_000_000_000 + i}`,
  name: `Producto ${i}`,
  category: i % 2 ? "baby" : "toiletries",
  cost: 6000,
  prices: [{ from: day(-200), amount: 10_000 }],
}));

const skus_of = (category) => products.filter((it) => it.category == category).map((it) => it.sku);

const offer = (id, first, last, skus, shows_regular_price) => ({
  id,
  name: id,
  owner: "Ana",
  span: { first: day(first), last: day(last) },
  deal: { percent_off: 25 },
  skus,
  regions: ["noroeste", "noreste", "occidente", "centro", "sureste"],
  stacks_with: ["special_price", "percent_off", "pesos_off", "multibuy"],
  never_with: [],
  shows_regular_price,
});

// 26 offers of a week, on each category in turn, and one that clashes with the second for 5 days.
function plan(asks) {
  const offers = Array.from({ length: 26 }, (_, i) =>
    offer(`Semana ${i + 1}`, 4 + 7 * i, 10 + 7 * i, skus_of(i % 2 ? "baby" : "toiletries"), asks));
  offers.push(offer("Extra", 13, 25, skus_of("baby").slice(0, 5), false));
  return { products, offers, standing_days: 14 };
}

// Each is a way in which the work for "Antes" might grow faster than the rest.
const variations = {
  "as it is": () => {},
  "with no gaps between a category's offers": ({ offers }) => {
    for (const it of offers.slice(2, 26)) it.span.first -= 7;
  },
  "with exceptions, and a price change for each product": (saved) => {
    for (const it of saved.offers.slice(2, 26)) {
      const span = { first: it.span.first + 2, last: it.span.first + 3 };
      it.exceptions = [{ span, skus: { only: it.skus.slice(0, 100) }, regions: "all" }];
    }

    saved.products = products.map((it, i) =>
      ({ ...it, prices: [...it.prices, { from: day(60 + i % 100), amount: 11_000 }] }));
  },
};

const server = http.createServer((request, response) => {
  const file = path.join(site, request.url == "/" ? "index.html" : request.url);
  response.setHeader("content-type", file.endsWith(".js") ? "text/javascript" : "text/html");
  response.end(fs.existsSync(file) ? fs.readFileSync(file) : "");
});
await once(server.listen(0, "127.0.0.1"), "listening");
const home = `http://127.0.0.1:${server.address().port}/`;

const profile = fs.mkdtempSync(path.join(os.tmpdir(), "empalme-"));
const chromium = spawn(
  process.env.CHROME_PATH ?? "chromium",
  ["--headless", "--no-sandbox", "--remote-debugging-pipe", "--window-size=1400,900",
    `--user-data-dir=${profile}`],
  { stdio: ["ignore", "ignore", "ignore", "pipe", "pipe"], timeout: 30 * 60_000 },
);

// Chromium's debugging messages are JSON, and each ends with a zero byte.
const waiting = [];
let unread = "", sessionId;
chromium.stdio[4].setEncoding("utf8").on("data", (text) => {
  const messages = (unread + text).split("\0");
  unread = messages.pop();
  for (const message of messages.map((it) => JSON.parse(it))) waiting[message.id]?.(message.result);
});

const send = (method, params) => new Promise((resolve) => {
  const id = waiting.push(resolve) - 1;
  chromium.stdio[3].write(`${JSON.stringify({ id, method, params, sessionId })}\0`);
});

async function in_page(work, argument) {
  const expression = `(${work})(${JSON.stringify(argument)})`;
  const reply = await send("Runtime.evaluate", { expression, awaitPromise: true, returnByValue: true });
  if (reply?.exceptionDetails) throw new Error(reply.exceptionDetails.exception.description);
  return reply?.result.value;
}

const drawn = () => in_page(() => new Promise((done) => requestAnimationFrame(() => setTimeout(done))));

async function timed(step) {
  const start = performance.now();
  await step();
  await drawn();
  return Math.round(performance.now() - start);
}

const click = (label) => in_page((label) => {
  const buttons = [...document.querySelectorAll("button")];
  buttons.find((it) => (it.ariaLabel ?? it.textContent).trim() == label).click();
}, label);

async function visit(address, is_ready) {
  await send("Page.navigate", { url: home + address });
  while (!await in_page(is_ready, count)) await sleep(20);
}

const slide = () => in_page(() => {
  const slider = document.querySelector("input[type=range]");
  slider.valueAsNumber += slider.value == slider.max ? -1 : 1;
  slider.dispatchEvent(new Event("input", { bubbles: true }));
});

async function time_calendar(saved) {
  await visit("blank", () => location.pathname == "/blank");
  await in_page((text) => localStorage.setItem("plan", text), JSON.stringify(saved));
  const times = {};
  times.Opening = await timed(() =>
    visit("", (count) => document.querySelectorAll(".price-lane").length == count));
  for (const label of ["A week later", "A week earlier", "Preview 5-day trim"]) {
    times[label] = await timed(() => click(label));
  }

  times["One notch"] = await timed(slide);
  times.Cancel = await timed(() => click("Cancel"));
  return times;
}

function check(is_right, report) {
  console.log(`${is_right ? "ok    " : "FAILED"} ${report}`);
  if (!is_right) process.exitCode = 1;
}

// The keys keep up if they take no longer than typing them does, and none lags by two more.
async function check_typing(label, text) {
  await in_page((label) => {
    const labels = [...document.querySelectorAll("dialog label")];
    labels.find((it) => it.textContent.trim() == label).control.select();
  }, label);
  await drawn();

  const times = [];
  for (const key of text) {
    times.push(await timed(() => send("Input.dispatchKeyEvent", { type: "keyDown", key, text: key })));
    if (times.at(-1) > 2 * key_gap) return check(false, `${label}: a key took ${times.at(-1)} ms`);
  }

  const mean = Math.round(times.reduce((a, b) => a + b) / times.length);
  const is_typed = await in_page(() => document.activeElement.value) == text;
  check(is_typed && mean <= key_gap, `${label}: ${mean} ms a key, and ${Math.max(...times)} at most`);
}

async function check_form(...labels) {
  for (const label of labels) console.log(`       ${label}: ${await timed(() => click(label))} ms`);
  await check_typing("Name", "Semana del bebé");
  await check_typing("Scheduled by", "Lucía");
  await click("Cancel");
}

try {
  const { targetId } = await send("Target.createTarget", { url: "about:blank" });
  ({ sessionId } = await send("Target.attachToTarget", { targetId, flatten: true }));

  for (const [name, vary] of Object.entries(variations)) {
    console.log(`\n${count} products, ${name}`);
    const plans = [plan(false), plan(true)];
    plans.forEach(vary);
    const without = await time_calendar(plans[0]);
    for (const [step, time] of Object.entries(await time_calendar(plans[1]))) {
      check(time <= 2 * without[step], `${step}: ${time} ms with "Antes", ${without[step]} without`);
    }

    await check_form("New offer", "Add all Baby");
    await check_form("Semana 2");
  }
} finally {
  send("Browser.close");
  await once(chromium, "exit");
  server.close();
  fs.rmSync(profile, { recursive: true, force: true, maxRetries: 5 });
}
