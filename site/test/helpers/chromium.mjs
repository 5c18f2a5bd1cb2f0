// Serves the built site, and opens it in Chromium.
import { spawn } from "node:child_process";
import { EventEmitter, once } from "node:events";
import { existsSync } from "node:fs";
import { mkdtemp, readFile, rm } from "node:fs/promises";
import { createServer } from "node:http";
import { tmpdir } from "node:os";
import { delimiter, extname, join } from "node:path";

const contentTypes = { ".html": "text/html", ".js": "text/javascript", ".css": "text/css" };

async function serve(folder) {
  const server = createServer(async (request, response) => {
    const { pathname } = new URL(request.url, "http://127.0.0.1");
    const file = join(folder, pathname === "/" ? "index.html" : pathname);
    const body = await readFile(file).catch(() => null);
    const type = contentTypes[extname(file)] ?? "application/octet-stream";
    response.writeHead(body ? 200 : 404, { "content-type": type }).end(body);
  });
  await once(server.listen(0, "127.0.0.1"), "listening");
  return server;
}

function findChromium() {
  const names = ["chromium", "chromium-browser", "google-chrome", "chrome-headless-shell"];
  const folders = process.env.PATH.split(delimiter);
  const paths = names.flatMap((name) => folders.map((folder) => join(folder, name)));
  const found = process.env.CHROME_PATH ?? paths.find((path) => existsSync(path));
  if (!found) throw new Error("Put Chromium on PATH, or name it in CHROME_PATH.");
  return found;
}

// Chromium takes DevTools commands on descriptor 3 and answers on 4, each ending in a zero byte.
// It exits when they're closed, so it can't outlive this script.
function startChromium(profile) {
  const flags = [
    "--headless",
    "--disable-background-networking",
    "--remote-debugging-pipe",
    `--user-data-dir=${profile}`,
  ];

  // This is the setting that Stet's own browser tests go by.
  if (process.env.STET_NO_BROWSER_SANDBOX === "1") flags.push("--no-sandbox");
  const stdio = ["ignore", "ignore", "ignore", "pipe", "pipe"];
  const child = spawn(findChromium(), flags, { stdio });

  const pending = new Map();
  const events = new EventEmitter();
  let lastId = 0;
  let unread = "";
  child.stdio[4].setEncoding("utf8").on("data", (chunk) => {
    const messages = chunk.split("\0");
    messages[0] = unread + messages[0];
    unread = messages.pop();
    for (const { id, result, error, method } of messages.map((text) => JSON.parse(text))) {
      if (method) events.emit(method);
      else if (error) pending.get(id).reject(new Error(error.message));
      else pending.get(id).resolve(result);
    }
  });
  child.on("exit", () => pending.forEach(({ reject }) => reject(new Error("Chromium exited"))));

  const send = (method, params = {}, sessionId = undefined) =>
    new Promise((resolve, reject) => {
      pending.set(++lastId, { resolve, reject });
      child.stdio[3].write(`${JSON.stringify({ id: lastId, method, params, sessionId })}\0`);
    });
  return { child, send, events };
}

// Ahead of the page's own script, each tab runs these files from in_page/, and then `script`.
const standIns = ["clock.js", "dice.js", "device.js", "player.js"];

export async function openChromium(site, script) {
  const read = (name) => readFile(new URL(`../in_page/${name}`, import.meta.url), "utf8");
  const sources = await Promise.all([...standIns, script].map(read));
  const server = await serve(site);
  const profile = await mkdtemp(join(tmpdir(), "tweed-"));
  const { child, send, events } = startChromium(profile);

  async function openTab() {
    const { targetId } = await send("Target.createTarget", { url: "about:blank" });
    const { sessionId } = await send("Target.attachToTarget", { targetId, flatten: true });
    const inTab = (method, params) => send(method, params, sessionId);
    await inTab("Page.enable");
    for (const source of sources) await inTab("Page.addScriptToEvaluateOnNewDocument", { source });
    const navigated = once(events, "Page.frameNavigated");
    await inTab("Page.navigate", { url: `http://127.0.0.1:${server.address().port}/` });
    await navigated;

    // Calls a function that one of the scripts defines, and waits for its answer.
    async function call(name, ...args) {
      const { result, exceptionDetails } = await inTab("Runtime.evaluate", {
        expression: `Promise.resolve(${name}(...${JSON.stringify(args)})).then(JSON.stringify)`,
        awaitPromise: true,
      });
      if (exceptionDetails) throw new Error(exceptionDetails.exception.description);
      return result.value && JSON.parse(result.value);
    }

    return { send: inTab, call, close: () => send("Target.closeTarget", { targetId }) };
  }

  async function close() {
    await Promise.all([once(child, "exit"), send("Browser.close").catch(() => {})]);
    server.close();
    await rm(profile, { recursive: true, force: true, maxRetries: 5 });
  }

  return { openTab, close };
}
