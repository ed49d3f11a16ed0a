// Just enough of Chromium's DevTools protocol to open a page and run code in it.
import { spawn, spawnSync } from "node:child_process";
import { once } from "node:events";
import { setTimeout as sleep } from "node:timers/promises";

const patienceMs = 60_000;

function findChromium() {
  const { CHROME, CHROME_PATH } = process.env;
  const found = [CHROME, CHROME_PATH, "chromium", "chromium-browser", "google-chrome"]
    .find((name) => name && spawnSync(name, ["--version"]).status === 0);
  if (!found) throw new Error("Chromium isn't on the PATH, and CHROME_PATH doesn't name it");
  return found;
}

// Starts a browser that keeps its data in the folder `profile`, and quits it once `use` is done.
export async function withPage(profile, address, use) {
  const flags = [
    "--headless",
    "--remote-debugging-pipe",
    "--disable-background-networking",
    "--disable-dev-shm-usage",
    "--no-proxy-server",
    `--user-data-dir=${profile}`,
  ];

  // This is the setting that Stet's own page tests follow.
  if (process.env.STET_NO_BROWSER_SANDBOX === "1") flags.push("--no-sandbox");
  const browser = spawn(findChromium(), flags, {
    stdio: ["ignore", "ignore", "ignore", "pipe", "pipe"],
    timeout: 3 * patienceMs,
  });
  const exited = once(browser, "exit");
  const send = connect(browser, exited);
  try {
    const { targetId } = await send("Target.createTarget", { url: address });
    const { sessionId } = await send("Target.attachToTarget", { targetId, flatten: true });
    await use(pageOf((method, params) => send(method, params, sessionId)));
  } finally {
    // It may quit before it answers.
    await send("Browser.close").catch(() => {});
    await exited;
  }
}

// Each message is JSON, and ends with a zero byte.
function connect(browser, exited) {
  const answers = [];
  let unread = "";
  browser.stdio[4].setEncoding("utf8").on("data", (text) => {
    const messages = (unread + text).split("\0");
    unread = messages.pop();
    for (const reply of messages.map((message) => JSON.parse(message))) answers[reply.id]?.(reply);
  });

  return async (method, params, sessionId) => {
    const id = answers.length;
    const answered = new Promise((resolve) => answers.push(resolve));
    browser.stdio[3].write(JSON.stringify({ id, method, params, sessionId }) + "\0");
    const reply = await Promise.race([answered, exited]);
    if (!reply.result) throw new Error(`${method}: ${reply.error?.message ?? "Chromium quit"}`);
    return reply.result;
  };
}

function pageOf(send) {
  async function run(code, ...args) {
    const { result, exceptionDetails } = await send("Runtime.evaluate", {
      expression: `(${code})(...${JSON.stringify(args)})`,
      awaitPromise: true,
      returnByValue: true,
    });
    if (exceptionDetails) throw new Error(result.description);
    return result.value;
  }

  // Runs `code` in the page until it gives something true. It may throw while the page loads.
  async function until(goal, code, ...args) {
    let cause;
    for (const end = Date.now() + patienceMs; Date.now() < end; await sleep(100)) {
      const value = await run(code, ...args).catch((error) => void (cause = error));
      if (value) return value;
    }
    throw new Error(`gave up waiting for ${goal}`, { cause });
  }

  function click(label) {
    return until(`the button "${label}"`, (name) => {
      const button = [...document.querySelectorAll("button:enabled")]
        .find((it) => (it.ariaLabel ?? it.textContent) === name);
      button?.click();
      return button !== undefined;
    }, label);
  }

  return { send, run, until, click };
}
