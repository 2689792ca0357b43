// Opens the built site in Chromium, and reads the pixels of its drawing, which page tests can't.
import { spawn } from "node:child_process";
import { existsSync, mkdtempSync, readFileSync, rmSync, writeFileSync } from "node:fs";
import { createServer } from "node:http";
import { tmpdir } from "node:os";
import { join } from "node:path";
import { inflateSync } from "node:zlib";

// Gives `use` the page, and then stops the browser and the server.
export async function withPage(use) {
  const folder = mkdtempSync(join(tmpdir(), "pixels-"));
  const server = await serve(process.env.SITE);
  const browser = startChromium(folder);
  try {
    const { targetId } = await browser.send("Target.createTarget", { url: "about:blank" });
    const { sessionId } = await browser.send("Target.attachToTarget", { targetId, flatten: true });
    const page = new Page((method, params) => browser.send(method, params, sessionId), folder);
    await page.send("Page.navigate", { url: `http://127.0.0.1:${server.address().port}/` });
    await page.waitFor(() => document.querySelector("#board"));
    await use(page);
  } finally {
    await browser.close();
    server.close();
    rmSync(folder, { recursive: true, force: true, maxRetries: 10 });
  }
}

function serve(site) {
  const server = createServer((request, response) => {
    const file = join(site, request.url === "/" ? "index.html" : request.url);
    if (!existsSync(file)) return response.writeHead(404).end();
    response.setHeader("content-type", file.endsWith(".js") ? "text/javascript" : "text/html");
    response.end(readFileSync(file));
  });
  return new Promise(resolve => server.listen(0, "127.0.0.1", () => resolve(server)));
}

// Chromium takes DevTools messages on one pipe, and answers on another. Each ends with a zero byte.
function startChromium(folder) {
  const flags = ["--headless", "--remote-debugging-pipe", `--user-data-dir=${join(folder, "profile")}`];

  // Root can't have Chromium's sandbox.
  if (process.getuid?.() === 0) flags.push("--no-sandbox");
  const stdio = ["ignore", "ignore", "ignore", "pipe", "pipe"];
  const child = spawn(process.env.CHROME_PATH ?? "chromium", flags, { stdio });
  const exited = new Promise(resolve => child.on("exit", resolve));

  const waiting = new Map();
  let unread = "", lastId = 0;
  child.stdio[4].setEncoding("utf8").on("data", text => {
    const messages = (unread + text).split("\0");
    unread = messages.pop();
    for (const message of messages.map(it => JSON.parse(it))) waiting.get(message.id)?.(message);
  });

  const send = (method, params, sessionId) => new Promise((resolve, reject) => {
    waiting.set(++lastId, ({ result, error }) => error ? reject(new Error(error.message)) : resolve(result));
    child.stdio[3].write(JSON.stringify({ id: lastId, method, params, sessionId }) + "\0");
  });
  return { send, close: () => { send("Browser.close"); return exited; } };
}

class Page {
  opened = 0;

  constructor(send, folder) { Object.assign(this, { send, folder }); }

  // Calls a function in the page, and waits for what it changed to be drawn.
  async run(code, ...values) {
    const expression = `(async () => {
      const answer = (${code})(...${JSON.stringify(values)});
      await new Promise(requestAnimationFrame);
      return answer;
    })()`;
    const reply = await this.send("Runtime.evaluate", { expression, awaitPromise: true, returnByValue: true });
    if (reply.exceptionDetails) throw new Error(reply.exceptionDetails.exception.description);
    return reply.result.value;
  }

  async waitFor(condition, ...values) {
    const deadline = Date.now() + 60_000;
    while (!await this.run(`(...values) => Boolean((${condition})(...values))`, ...values).catch(() => false)) {
      if (Date.now() > deadline) throw new Error(`timed out waiting for ${condition}`);
    }
  }

  // Opens the street from a backup, in a window this wide, on Monday at 10:00 with no pin.
  async open(street, width) {
    await this.send("Emulation.setDeviceMetricsOverride", { width, height: 900, deviceScaleFactor: 1, mobile: false });
    const name = `Street ${++this.opened}`, file = join(this.folder, `${name}.json`);
    writeFileSync(file, JSON.stringify({ streets: [{ ...street, name }] }));
    const input = await this.send("Runtime.evaluate", { expression: `document.querySelector("[type=file]")` });
    await this.send("DOM.setFileInputFiles", { objectId: input.result.objectId, files: [file] });
    await this.waitFor(name => document.querySelector("h1").textContent === name, name);

    // A toast would be in the picture.
    await this.run(() => { document.querySelector(".toasts").style.visibility = "hidden"; });
    await this.type("#time-of-week", 600);
    await this.type("#spot", "");
  }

  type(selector, text) {
    return this.run((selector, text) => {
      const field = document.querySelector(selector);
      field.value = text;
      field.dispatchEvent(new Event("input", { bubbles: true }));
    }, selector, text);
  }

  async pressShow() {
    await this.run(() => document.querySelector("[aria-label='Show difference 1']").click());
    await this.waitFor(() => document.querySelector("#pin"));
  }

  // Scrolls the drawing, and says where its parts are in the window. `view` is what isn't under the
  // labels on the left.
  scrollTo(left) {
    return this.run(left => {
      const scroller = document.querySelector(".scroller");
      window.scrollTo({ top: 0, behavior: "instant" });
      scroller.scrollTo({ left, behavior: "instant" });
      const box = selector => document.querySelector(selector).getBoundingClientRect().toJSON();
      const view = { left: box(".days").right, right: box(".scroller").right };
      return { view, strip: box(".verdicts"), chart: box(".week-map") };
    }, left);
  }

  // The verdict strip and the chart from end to end, pieced together as they're scrolled into view.
  // Each is a list of columns of [red, green, blue].
  async picture() {
    const picture = { strip: [], chart: [] };
    for (let scrolled = 0; ; ) {
      const boxes = await this.scrollTo(scrolled);
      const [left, right] = [Math.round(boxes.view.left), Math.round(boxes.view.right)];
      const colourAt = readPng((await this.send("Page.captureScreenshot", { optimizeForSpeed: true })).data);
      for (const [part, columns] of Object.entries(picture)) {
        const box = boxes[part], top = Math.round(box.top), length = Math.round(box.bottom) - top;
        for (let x = left; x < Math.min(right, Math.round(box.right)); x++) {
          columns[x - Math.round(box.left)] = Array.from({ length }, (_, y) => colourAt(x, top + y));
        }
      }

      if (boxes.chart.right <= right + 1) return picture;
      scrolled += right - left;
    }
  }
}

// Chromium's pictures have eight bits to a colour, and aren't interlaced.
function readPng(base64) {
  const file = Buffer.from(base64, "base64"), chunks = [];
  for (let at = 8; at < file.length; at += file.readUInt32BE(at) + 12) {
    if (file.toString("latin1", at + 4, at + 8) === "IDAT") {
      chunks.push(file.subarray(at + 8, at + 8 + file.readUInt32BE(at)));
    }
  }

  const step = file[25] === 6 ? 4 : 3, stride = 1 + file.readUInt32BE(16) * step;
  const bytes = inflateSync(Buffer.concat(chunks));
  for (let row = 0; row < bytes.length; row += stride) {
    for (let at = row + 1; at < row + stride; at++) {
      const hasLeft = at - step > row;
      const left = hasLeft ? bytes[at - step] : 0, up = row ? bytes[at - stride] : 0;
      bytes[at] += predict(bytes[row], left, up, row && hasLeft ? bytes[at - stride - step] : 0);
    }
  }

  return (x, y) => [0, 1, 2].map(channel => bytes[y * stride + 1 + x * step + channel]);
}

function predict(filter, left, up, corner) {
  if (filter < 4) return filter === 3 ? (left + up) >> 1 : filter === 2 ? up : filter * left;
  const miss = value => Math.abs(left + up - corner - value);
  return [left, up, corner].reduce((best, value) => miss(value) < miss(best) ? value : best);
}
