#!/usr/bin/env node
// Looks at the flavors with the system's forced colors on. A page test can't turn those on, so this
// drives Chromium itself, and reads the pixels that it draws.
import assert from "node:assert/strict";
import { spawn } from "node:child_process";
import { once } from "node:events";
import { mkdirSync, mkdtempSync, readFile, rmSync, writeFileSync } from "node:fs";
import { createServer } from "node:http";
import { tmpdir } from "node:os";
import { extname, join } from "node:path";
import { setTimeout as sleep } from "node:timers/promises";

const flavors = ["caramel", "berry", "plum", "matcha"];
const types = { ".html": "text/html", ".css": "text/css", ".js": "text/javascript" };

const server = createServer((request, response) => {
  const path = request.url === "/" ? "index.html" : request.url;
  readFile(join(process.env.SITE, path), (error, body) => {
    response.writeHead(error ? 404 : 200, { "content-type": types[extname(path)] ?? "text/plain" });
    response.end(body);
  });
}).listen(0, "127.0.0.1");
await once(server, "listening");

// Chromium won't start as root with its sandbox.
const profile = mkdtempSync(join(tmpdir(), "pudding-"));
const chromium = spawn(
  process.env.CHROME_PATH || process.env.CHROME || "chromium",
  ["--headless", "--remote-debugging-pipe", `--user-data-dir=${profile}`, "--window-size=1280,900"]
    .concat(process.getuid() === 0 ? ["--no-sandbox"] : []),
  { stdio: ["ignore", "ignore", "ignore", "pipe", "pipe"], timeout: 180_000 },
);
const closed = once(chromium, "close");

// The DevTools protocol, whose messages are JSON and end with a zero byte.
const replies = [];
let unread = "", sessionId;
chromium.stdio[4].setEncoding("utf8").on("data", (text) => {
  const messages = (unread + text).split("\0");
  unread = messages.pop();
  for (const message of messages.map((it) => JSON.parse(it))) replies[message.id - 1]?.(message);
});

async function send(method, params = {}) {
  const reply = new Promise((resolve) => replies.push(resolve));
  chromium.stdio[3].write(JSON.stringify({ id: replies.length, sessionId, method, params }) + "\0");
  const { result, error } = await Promise.race([reply, closed.then(() => ({ error: "closed" }))]);
  assert.equal(error ?? result.exceptionDetails, undefined, method);
  return result;
}

async function in_page(code, ...args) {
  const expression = `(${code})(...${JSON.stringify(args)})`;
  const options = { expression, awaitPromise: true, returnByValue: true };
  return (await send("Runtime.evaluate", options)).result.value;
}

// Later messages go to the new tab.
async function open(address, theme, is_forced) {
  sessionId = undefined;
  const { targetId } = await send("Target.createTarget", { url: "about:blank" });
  ({ sessionId } = await send("Target.attachToTarget", { targetId, flatten: true }));
  await send("Emulation.setEmulatedMedia", {
    features: [
      { name: "forced-colors", value: is_forced ? "active" : "none" },
      { name: "prefers-color-scheme", value: theme },
      { name: "prefers-reduced-motion", value: "reduce" },
    ],
  });
  await send("Page.navigate", { url: `http://127.0.0.1:${server.address().port}/${address}` });
  while (!(await in_page(() => document.querySelector(".flavors input") !== null))) await sleep(50);
}

async function choose(flavor) {
  await in_page((name) => document.querySelector(`input[data-flavor=${name}]`).click(), flavor);
}

// For each flavor, the colors of its sauce and its middle, and of the 12 pixels just above it.
async function look(name) {
  await in_page(async () => {
    await new Promise(requestAnimationFrame);
    await Promise.allSettled(document.getAnimations().map((it) => it.finished));
  });
  const { data } = await send("Page.captureScreenshot");
  mkdirSync("tmp/screenshots", { recursive: true });
  writeFileSync(`tmp/screenshots/${name}.png`, data, "base64");
  return await in_page(async (png) => {
    const bytes = Uint8Array.from(atob(png), (char) => char.charCodeAt(0));
    const picture = await createImageBitmap(new Blob([bytes]));
    const canvas = new OffscreenCanvas(picture.width, picture.height).getContext("2d");
    canvas.drawImage(picture, 0, 0);
    return [...document.querySelectorAll(".flavors input")].map((input) => {
      const { x, y, width, height } = input.getBoundingClientRect();
      const color = (down) => [...canvas.getImageData(x + width / 2, y + down, 1, 1).data].slice(0, 3);
      const above = Array.from({ length: 12 }, (_, step) => color(-1 - step));
      return { sauce: color(6), middle: color(height / 2), above };
    });
  }, data);
}

// As WCAG measures it, from 1 to 21.
function contrast(...colors) {
  const [dark, light] = colors.map((color) => {
    const [r, g, b] = color.map((it) => ((it / 255 + 0.055) / 1.055) ** 2.4);
    return 0.2126 * r + 0.7152 * g + 0.0722 * b + 0.05;
  }).sort((a, b) => a - b);
  return light / dark;
}

// The flavors that have a ring which stands out from the page, between these distances from them.
function ringed(swatches, near, far) {
  return flavors.filter((_, at) => {
    const { above } = swatches[at];
    return above.slice(near, far).some((it) => contrast(it, above.at(-1)) >= 4.5);
  });
}

try {
  for (const theme of ["light", "dark"]) {
    let ordinary;
    for (const mode of ["ordinary", "forced"]) {
      await open("#plum/hi", theme, mode === "forced");

      // Whichever is chosen, each has colors of its own, which are the same in either mode.
      for (const flavor of ["plum", "matcha", "caramel", "berry"]) {
        await choose(flavor);
        const name = `${mode}-${theme}-${flavor}`, swatches = await look(name);
        const colors = swatches.map((it) => `${it.sauce} on ${it.middle}`);
        ordinary ??= colors;
        assert.equal(new Set(colors).size, flavors.length, `two look alike in ${name}`);
        assert.deepEqual(colors, ordinary, `they have other colors in ${name}`);
        assert.deepEqual(ringed(swatches, 0, 4), [flavor], `the mark is wrong in ${name}`);
        assert.deepEqual(ringed(swatches, 5, 9), [], `one has the focus in ${name}`);
      }
    }

    // The keyboard's ring goes round the mark.
    await in_page(() => document.querySelector("input:checked").focus({ focusVisible: true }));
    const focused = await look(`forced-${theme}-focus`);
    assert.deepEqual([ringed(focused, 0, 4), ringed(focused, 5, 9)], [["berry"], ["berry"]]);
  }
} finally {
  sessionId = undefined;
  await send("Browser.close").catch(() => {});
  await closed;
  server.close();
  rmSync(profile, { recursive: true, force: true, maxRetries: 5 });
}
