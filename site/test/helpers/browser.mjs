// Opens the built site in Chromium, and drives it by the DevTools protocol.
import { spawn } from "node:child_process";
import { once } from "node:events";
import { readFile } from "node:fs/promises";
import { createServer } from "node:http";
import { extname, join } from "node:path";

export const chromium = process.env.CHROME_PATH ?? process.env.CHROME ?? "chromium";

const types = { ".html": "text/html", ".js": "text/javascript", ".css": "text/css" };

export async function withBrowser(folder, steps) {
  const server = createServer(async (request, response) => {
    const path = join(process.env.SITE, request.url === "/" ? "index.html" : request.url);
    const body = await readFile(path).catch(() => null);
    response.writeHead(body ? 200 : 404, { "content-type": types[extname(path)] ?? "" }).end(body);
  });
  await once(server.listen(0, "127.0.0.1"), "listening");

  const flags = ["--headless", "--remote-debugging-pipe", `--user-data-dir=${folder}/profile`];
  if (process.env.STET_NO_BROWSER_SANDBOX) flags.push("--no-sandbox");
  const child = spawn(chromium, flags, { stdio: ["ignore", "ignore", "ignore", "pipe", "pipe"] });
  const call = connect(child);
  try {
    await steps(await openTab(call, `http://127.0.0.1:${server.address().port}/`));
  } finally {
    call("Browser.close");
    await once(child, "close");
    server.close();
  }
}

// Each message is JSON, and ends with a zero byte.
function connect(child) {
  const waiting = new Map();
  let [lastId, unread] = [0, ""];
  child.stdio[4].setEncoding("utf8").on("data", (text) => {
    const messages = text.split("\0");
    messages[0] = unread + messages[0];
    unread = messages.pop();
    for (const reply of messages.map((it) => JSON.parse(it))) waiting.get(reply.id)?.(reply);
  });

  return (method, params, sessionId) => new Promise((resolve, reject) => {
    waiting.set(++lastId, ({ result, error }) => error ? reject(Error(error.message)) : resolve(result));
    child.stdio[3].write(JSON.stringify({ id: lastId, method, params, sessionId }) + "\0");
  });
}

async function openTab(call, address) {
  const { targetId } = await call("Target.createTarget", { url: "about:blank" });
  const { sessionId } = await call("Target.attachToTarget", { targetId, flatten: true });
  const send = (method, params) => call(method, params, sessionId);

  // Calls a function in the page, once that has caught up with what was done to it.
  async function run(code, ...values) {
    const { result, exceptionDetails } = await send("Runtime.evaluate", {
      expression: `new Promise(requestAnimationFrame).then(() => (${code})(...${JSON.stringify(values)}))`,
      awaitPromise: true,
      returnByValue: true,
    });
    if (exceptionDetails) throw Error(exceptionDetails.exception.description);
    return result.value;
  }

  async function visit(url, selector) {
    await send("Page.navigate", { url });
    while (!await run((it) => document.querySelector(it) !== null, selector));
  }

  return { address, send, run, visit };
}
