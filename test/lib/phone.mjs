// Drives the built page in Chromium. Stet's page tests can't change the browser's font size.
import { spawn } from "node:child_process";
import { once } from "node:events";
import { mkdtempSync, readFileSync, rmSync } from "node:fs";
import { createServer } from "node:http";
import { tmpdir } from "node:os";
import { extname, join } from "node:path";

const types = { ".html": "text/html", ".js": "text/javascript", ".svg": "image/svg+xml" };

async function serve(site) {
  const server = createServer((request, response) => {
    const path = new URL(request.url, "http://site").pathname.replace(/^\/$/, "/index.html");
    try {
      const body = readFileSync(join(site, path));
      response.writeHead(200, { "content-type": types[extname(path)] ?? "text/plain" }).end(body);
    } catch {
      response.writeHead(404).end();
    }
  });
  await once(server.listen(0, "127.0.0.1"), "listening");
  return server;
}

// Returns a function that makes a call of the DevTools protocol.
function connect(chromium) {
  const waiting = new Map();
  let calls = 0, unread = "";
  chromium.stdio[4].setEncoding("utf8").on("data", (text) => {
    const messages = (unread + text).split("\0");
    unread = messages.pop();
    for (const reply of messages.map((it) => JSON.parse(it))) waiting.get(reply.id)?.(reply);
  });
  return (method, params, sessionId) =>
    new Promise((resolve, reject) => {
      waiting.set(++calls, ({ result, error }) =>
        error ? reject(new Error(`${method}: ${error.message}`)) : resolve(result));
      chromium.stdio[3].write(JSON.stringify({ id: calls, method, params, sessionId }) + "\0");
    });
}

// Gives `play` a touch screen on the site that's in SITE, and cleans up afterwards.
export async function withPhone(play) {
  const server = await serve(process.env.SITE);
  const profile = mkdtempSync(join(tmpdir(), "butter-side-up-"));
  const flags = ["--headless", "--remote-debugging-pipe", `--user-data-dir=${profile}`];

  // Chromium's own sandbox doesn't start for root, and it's shown only this project's page.
  if (process.getuid() === 0) flags.push("--no-sandbox");
  const chromium = spawn(process.env.CHROME_PATH ?? "chromium", flags, {
    stdio: ["ignore", "ignore", "ignore", "pipe", "pipe"],
  });
  const call = connect(chromium);
  const exited = once(chromium, "exit");
  try {
    const { targetId } = await call("Target.createTarget", { url: "about:blank" });
    const { sessionId } = await call("Target.attachToTarget", { targetId, flatten: true });
    const send = (method, params) => call(method, params, sessionId);
    await send("Emulation.setTouchEmulationEnabled", { enabled: true });
    await send("Emulation.setEmulatedMedia", {
      features: [{ name: "prefers-reduced-motion", value: "reduce" }],
    });
    await play(phone(send, `http://127.0.0.1:${server.address().port}`));
  } finally {
    call("Browser.close");
    await exited;
    server.close();
    rmSync(profile, { recursive: true, force: true, maxRetries: 5 });
  }
}

function phone(send, origin) {
  // Calls a function in the page, once that has been drawn.
  async function run(code, ...args) {
    const { result, exceptionDetails } = await send("Runtime.evaluate", {
      expression: `new Promise(requestAnimationFrame).then(() => (${code})(...${JSON.stringify(args)}))`,
      awaitPromise: true,
      returnByValue: true,
    });
    if (exceptionDetails) throw new Error(exceptionDetails.exception.description);
    return result.value;
  }

  async function visit(path, selector) {
    await send("Page.navigate", { url: origin + path });
    await run(async (wanted) => {
      for (let tries = 0; !document.querySelector(wanted); tries++) {
        if (tries === 3000) throw new Error("the page didn't open");
        await new Promise((resolve) => setTimeout(resolve, 10));
      }
    }, selector);
  }

  return {
    send,
    run,

    async resize(width, height, fontSize) {
      await send("Page.setFontSizes", { fontSizes: { standard: fontSize } });
      await send("Emulation.setDeviceMetricsOverride", {
        width, height, deviceScaleFactor: 1, mobile: false,
      });
    },

    // Opens the page on that save, or as a new game if it's null.
    async open(save) {
      await visit("/favicon.svg", "svg");
      await run((text) => {
        localStorage.clear();
        if (text !== null) localStorage.setItem("butter-side-up", text);
      }, save);
      await visit("/", "main");
    },

    async click(label) {
      await run((wanted) => {
        const buttons = [...document.querySelectorAll("button")];
        buttons.findLast((it) => (it.ariaLabel ?? it.textContent) === wanted).click();
      }, label);
    },
  };
}
