// Drives the built site in Chromium, for what a page test can't set up, such as forced colors.
import { spawn } from "node:child_process";
import { once } from "node:events";
import { mkdtemp, readFile, rm } from "node:fs/promises";
import { createServer } from "node:http";
import { tmpdir } from "node:os";
import { extname, join } from "node:path";

const contentTypes = { ".html": "text/html", ".css": "text/css", ".js": "text/javascript" };

async function serveSite() {
  const server = createServer(async (request, response) => {
    const { pathname } = new URL(request.url, "http://127.0.0.1");
    const file = join(process.env.SITE, pathname === "/" ? "index.html" : pathname);
    const body = await readFile(file).catch(() => null);
    response.writeHead(body ? 200 : 404, { "content-type": contentTypes[extname(file)] ?? "" });
    response.end(body);
  });
  await once(server.listen(0, "127.0.0.1"), "listening");
  return server;
}

// Chromium takes commands on one pipe and answers on another. Each message ends with a zero byte.
function connect(browser) {
  const waiting = new Map();
  let lastId = 0;
  let unread = "";
  browser.stdio[4].setEncoding("utf8").on("data", (chunk) => {
    const messages = (unread + chunk).split("\0");
    unread = messages.pop();
    for (const { id, result, error } of messages.map((text) => JSON.parse(text))) {
      if (error) waiting.get(id).reject(new Error(error.message));
      else waiting.get(id)?.resolve(result);
    }
  });

  return (method, params, sessionId) =>
    new Promise((resolve, reject) => {
      waiting.set(++lastId, { resolve, reject });
      browser.stdio[3].write(JSON.stringify({ id: lastId, method, params, sessionId }) + "\0");
    });
}

// Each tab has storage of its own, which starts empty.
async function openTab(command, origin, { width = 1280, height = 800, media = {} } = {}) {
  const { browserContextId } = await command("Target.createBrowserContext");
  const { targetId } = await command("Target.createTarget", { url: "about:blank", browserContextId });
  const { sessionId } = await command("Target.attachToTarget", { targetId, flatten: true });
  const send = (method, params) => command(method, params, sessionId);

  const features = Object.entries({ "prefers-reduced-motion": "reduce", ...media });
  await send("Emulation.setEmulatedMedia", { features: features.map(([name, value]) => ({ name, value })) });
  await send("Emulation.setDeviceMetricsOverride", { width, height, deviceScaleFactor: 2, mobile: false });

  // Runs a function in the page, once the page has drawn.
  async function run(code, ...values) {
    const expression = `new Promise((drawn) => requestAnimationFrame(() => setTimeout(drawn)))
      .then(() => (${code})(...${JSON.stringify(values)}))`;
    const answer = await send("Runtime.evaluate", { expression, awaitPromise: true, returnByValue: true });
    if (answer.exceptionDetails) throw new Error(answer.exceptionDetails.exception.description);
    return answer.result.value;
  }

  async function visit(address) {
    await send("Page.navigate", { url: origin + address });
    while (!(await run(() => document.querySelector(".dial") !== null)));
  }

  // Clicks the first match of a selector that shows this text.
  async function click(selector, text = "") {
    const point = await run((selector, text) => {
      const target = [...document.querySelectorAll(selector)].find((it) => it.textContent.includes(text));
      target.scrollIntoView({ block: "nearest" });
      const box = target.getBoundingClientRect();
      return { x: box.x + box.width / 2, y: box.y + box.height / 2 };
    }, selector, text);
    for (const type of ["mouseMoved", "mousePressed", "mouseReleased"]) {
      await send("Input.dispatchMouseEvent", { type, ...point, button: "left", clickCount: 1 });
    }
  }

  const close = () => command("Target.disposeBrowserContext", { browserContextId });
  return { send, run, visit, click, close };
}

// Gives `play` a function that opens a tab.
export async function withChromium(play) {
  const server = await serveSite();
  const profile = await mkdtemp(join(tmpdir(), "spring-"));
  const flags = ["--headless", "--remote-debugging-pipe", `--user-data-dir=${profile}`];

  // Chromium's own sandbox won't start as root.
  if (process.getuid() === 0) flags.push("--no-sandbox");
  const browser = spawn(process.env.CHROME_PATH || process.env.CHROME || "chromium", flags, {
    stdio: ["ignore", "ignore", "ignore", "pipe", "pipe"],
    timeout: 300_000,
  });
  const command = connect(browser);
  const ended = once(browser, "close");

  try {
    const origin = `http://127.0.0.1:${server.address().port}`;
    const lost = ended.then(() => Promise.reject(new Error("Chromium ended early")));
    await Promise.race([play((device) => openTab(command, origin, device)), lost]);
  } finally {
    browser.kill();
    await ended;
    server.close();
    await rm(profile, { recursive: true, maxRetries: 5 });
  }
}
