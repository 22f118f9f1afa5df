// Opens the built site in Chromium, for what Stet's page tests can't do: forcing colors, and reading
// the pixels on the screen.
import { spawn } from "node:child_process";
import { once } from "node:events";
import { mkdtempSync, readFileSync, rmSync } from "node:fs";
import { createServer } from "node:http";
import { tmpdir } from "node:os";
import { extname, join } from "node:path";

const types = { ".html": "text/html", ".js": "text/javascript", ".svg": "image/svg+xml" };

function serve(request, response) {
  const path = new URL(request.url, "http://site").pathname.replace(/\/$/, "/index.html");
  try {
    const body = readFileSync(join(process.env.SITE, path));
    response.writeHead(200, { "content-type": types[extname(path)] ?? "text/plain" }).end(body);
  } catch {
    response.writeHead(404).end();
  }
}

// Calls `use` with a tab in a fresh browser, which is stopped afterward, or after three minutes.
export async function withTab(use) {
  const server = createServer(serve).listen(0, "127.0.0.1");
  await once(server, "listening");
  const profile = mkdtempSync(join(tmpdir(), "tent-peg-"));
  const browser = spawn(
    process.env.CHROME ?? process.env.CHROME_PATH ?? "chromium",
    ["--headless", "--no-sandbox", "--remote-debugging-pipe", `--user-data-dir=${profile}`],
    { stdio: ["ignore", "ignore", "ignore", "pipe", "pipe"], timeout: 180_000 },
  );
  const stopped = once(browser, "close");

  // Replies are waited for by their numbers, and events by their names.
  const waiting = new Map();
  const next = key => Promise.race([
    new Promise(resolve => waiting.set(key, resolve)),
    stopped.then(() => Promise.reject(Error("Chromium has stopped"))),
  ]);
  let unread = "", id = 0, sessionId;
  browser.stdio[4].setEncoding("utf8").on("data", text => {
    const messages = (unread + text).split("\0");
    unread = messages.pop();
    for (const message of messages.map(each => JSON.parse(each))) {
      waiting.get(message.id ?? message.method)?.(message);
    }
  });

  async function send(method, params = {}) {
    browser.stdio[3].write(JSON.stringify({ id: ++id, method, params, sessionId }) + "\0");
    const { result, error } = await next(id);
    if (error || result.exceptionDetails) throw Error(JSON.stringify(error ?? result));
    return result;
  }

  // Runs a function in the page.
  async function run(code, ...values) {
    const expression = `(${code})(...${JSON.stringify(values)})`;
    const reply = await send("Runtime.evaluate", { expression, awaitPromise: true, returnByValue: true });
    return reply.result.value;
  }

  async function visit(query) {
    const url = `http://127.0.0.1:${server.address().port}/${query}`;
    await Promise.all([next("Page.loadEventFired"), send("Page.navigate", { url })]);
    await run(async () => {
      while (!document.querySelector("#board")) await new Promise(requestAnimationFrame);
    });
  }

  try {
    const { targetId } = await send("Target.createTarget", { url: "about:blank" });
    ({ sessionId } = await send("Target.attachToTarget", { targetId, flatten: true }));
    await send("Page.enable");
    await send("Emulation.setFocusEmulationEnabled", { enabled: true });
    await use({ send, run, visit });
  } finally {
    // Chromium quits when its pipe is closed.
    browser.stdio[3].end();
    await stopped;
    server.close();
    rmSync(profile, { recursive: true, force: true, maxRetries: 5 });
  }
}
