// Opens the built site in Chromium, for the settings that a page test can't change: forced colors,
// and the browser's size of type.
import { spawn } from "node:child_process";
import { once } from "node:events";
import { mkdtemp, readFile, rm } from "node:fs/promises";
import { createServer } from "node:http";
import { tmpdir } from "node:os";
import { extname, join } from "node:path";
import { setTimeout as sleep } from "node:timers/promises";

const contentTypes = { ".html": "text/html", ".js": "text/javascript", ".svg": "image/svg+xml" };

async function serve(request, response) {
  const { pathname } = new URL(request.url, "http://site");
  const file = join(process.env.SITE, pathname === "/" ? "index.html" : pathname);
  const body = await readFile(file).catch(() => null);
  response.writeHead(body ? 200 : 404, { "content-type": contentTypes[extname(file)] ?? "" });
  response.end(body);
}

// Gives a function that sends a DevTools command down Chromium's pipe, and waits for its answer.
function connect(chromium) {
  const waiting = new Map();
  let lastId = 0;
  let unread = "";
  chromium.stdio[4].setEncoding("utf8").on("data", (chunk) => {
    const messages = (unread + chunk).split("\0");
    unread = messages.pop();
    for (const message of messages.map(JSON.parse)) waiting.get(message.id)?.(message);
  });

  return async (method, params = {}, sessionId) => {
    const id = ++lastId;
    const { error, result } = await new Promise((resolve) => {
      waiting.set(id, resolve);
      chromium.stdio[3].write(JSON.stringify({ id, method, params, sessionId }) + "\0");
    });
    if (error) throw new Error(`${method}: ${error.message}`);
    return result;
  };
}

class Tab {
  constructor(send, origin) {
    this.send = send;
    this.origin = origin;
  }

  // Calls a function in the page, and gives its result.
  async run(code, ...args) {
    const { result, exceptionDetails } = await this.send("Runtime.evaluate", {
      expression: `(${code})(...${JSON.stringify(args)})`,
      awaitPromise: true,
      returnByValue: true,
    });
    if (exceptionDetails) throw new Error(exceptionDetails.exception.description);
    return result.value;
  }

  settle() {
    return this.run(() => new Promise((done) => requestAnimationFrame(() => requestAnimationFrame(done))));
  }

  // Loads the page afresh, with nothing animated. `saved` is the scores and the lesson to open.
  async open({ width, height, typeSize = 16, media = {}, saved = {} }) {
    const features = Object.entries({ "prefers-reduced-motion": "reduce", ...media });
    await this.send("Emulation.setEmulatedMedia", {
      features: features.map(([name, value]) => ({ name, value })),
    });
    await this.send("Page.setFontSizes", { fontSizes: { standard: typeSize } });
    await this.resize(width, height);
    await this.#visit("/icon.svg", "svg");
    await this.run((record) => {
      localStorage.clear();
      localStorage.setItem("shadows-skip-class", JSON.stringify(record));
    }, { best: {}, last_opened: "Registration", ...saved });
    await this.#visit("/", "canvas[width]");
  }

  async #visit(path, awaited) {
    await this.send("Page.navigate", { url: this.origin + path });
    await this.waitFor(awaited);
  }

  async waitFor(selector) {
    const deadline = Date.now() + 60_000;
    while (!(await this.run((it) => !!document.querySelector(it), selector))) {
      if (Date.now() > deadline) throw new Error(`nothing matches ${selector}`);
      await sleep(20);
    }
  }

  async resize(width, height) {
    const metrics = { width, height, deviceScaleFactor: 1, mobile: false };
    await this.send("Emulation.setDeviceMetricsOverride", metrics);
    await this.settle();
  }

  // Presses each of these keys in turn, as in "21".
  async press(keys) {
    for (const key of keys) {
      await this.send("Input.dispatchKeyEvent", { type: "keyDown", key, text: key });
      await this.send("Input.dispatchKeyEvent", { type: "keyUp", key });
    }
    await this.settle();
  }
}

export async function withTab(steps) {
  const server = createServer(serve).listen(0, "127.0.0.1");
  await once(server, "listening");
  const profile = await mkdtemp(join(tmpdir(), "chromium-"));
  const flags = ["--headless", "--remote-debugging-pipe", `--user-data-dir=${profile}`];

  // Chromium won't start its sandbox as root.
  if (process.getuid() === 0) flags.push("--no-sandbox");
  const chromium = spawn(process.env.CHROME_PATH ?? "chromium", flags, {
    stdio: ["ignore", "ignore", "ignore", "pipe", "pipe"],
  });
  const send = connect(chromium);
  try {
    const { targetId } = await send("Target.createTarget", { url: "about:blank" });
    const { sessionId } = await send("Target.attachToTarget", { targetId, flatten: true });
    const origin = `http://127.0.0.1:${server.address().port}`;
    await steps(new Tab((method, params) => send(method, params, sessionId), origin));
  } finally {
    send("Browser.close");
    await once(chromium, "close");
    server.close();
    await rm(profile, { recursive: true, maxRetries: 5 });
  }
}
