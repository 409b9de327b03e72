// Opens the built site in Chromium, for what a page test can't do.
import { spawn } from "node:child_process";
import { once } from "node:events";
import { mkdtemp, readFile, rm } from "node:fs/promises";
import { createServer } from "node:http";
import { tmpdir } from "node:os";
import { extname, join } from "node:path";

const types = { ".html": "text/html", ".js": "text/javascript", ".css": "text/css", ".svg": "image/svg+xml" };

// Any address that isn't a file's is answered with the page.
async function serve(folder) {
  const server = createServer(async (request, response) => {
    const path = new URL(request.url, "http://site").pathname;
    const name = extname(path) ? path : "index.html";
    const body = await readFile(join(folder, name)).catch(() => null);
    response.writeHead(body ? 200 : 404, { "content-type": types[extname(name)] ?? "application/json" });
    response.end(body);
  });
  await once(server.listen(0, "127.0.0.1"), "listening");
  return server;
}

// Returns a function that sends one DevTools command, and waits for its answer.
function connect(browser) {
  const waiting = new Map();
  let lastId = 0, unread = "";
  browser.stdio[4].setEncoding("utf8").on("data", (chunk) => {
    const messages = (unread + chunk).split("\0");
    unread = messages.pop();
    for (const message of messages.map((text) => JSON.parse(text))) waiting.get(message.id)?.(message);
  });

  return (method, params = {}, sessionId) => new Promise((resolve, reject) => {
    waiting.set(++lastId, ({ result, error }) => error ? reject(new Error(error.message)) : resolve(result));
    browser.stdio[3].write(JSON.stringify({ id: lastId, method, params, sessionId }) + "\0");
  });
}

// Gives `steps` a tab whose clock stands at March 1, 2027, as in the page tests.
export async function withTab(steps) {
  const server = await serve(process.env.SITE);
  const profile = await mkdtemp(join(tmpdir(), "profile-"));
  const browser = spawn(
    process.env.CHROME_PATH ?? process.env.CHROME ?? "chromium",
    ["--headless", "--no-sandbox", "--remote-debugging-pipe", `--user-data-dir=${profile}`],
    { stdio: ["ignore", "ignore", "ignore", "pipe", "pipe"], timeout: 300_000 },
  );
  const closed = once(browser, "close"), command = connect(browser);

  async function drive() {
    const { targetId } = await command("Target.createTarget", { url: "about:blank" });
    const { sessionId } = await command("Target.attachToTarget", { targetId, flatten: true });
    const send = (method, params) => command(method, params, sessionId);

    // Calls a function in the page.
    async function run(code, ...values) {
      const expression = `(${code})(...${JSON.stringify(values)})`;
      const { result, exceptionDetails } = await send("Runtime.evaluate", { expression, returnByValue: true });
      if (exceptionDetails) throw new Error(result.description);
      return result.value;
    }

    async function until(condition) {
      while (!await run(condition)) await new Promise((resolve) => setTimeout(resolve, 50));
    }

    async function visit(address) {
      await send("Page.navigate", { url: `http://127.0.0.1:${server.address().port}${address}` });
      await until(() => document.readyState === "complete" && document.querySelector("h1") !== null);
    }

    await send("Page.enable");
    await send("Page.addScriptToEvaluateOnNewDocument", { source: "Date.now = () => Date.UTC(2027, 2, 1, 9)" });
    await send("Emulation.setTimezoneOverride", { timezoneId: "UTC" });
    await steps({ send, run, until, visit });
  }

  try {
    await Promise.race([drive(), closed.then(() => { throw new Error("Chromium stopped"); })]);
  } finally {
    command("Browser.close");
    await closed;
    server.close();
    await rm(profile, { recursive: true, force: true, maxRetries: 5 });
  }
}
