// Serves the built site, and drives a real Chromium whose canvases are on a software GPU.
import { spawn } from "node:child_process";
import { once } from "node:events";
import fs from "node:fs";
import http from "node:http";
import os from "node:os";
import path from "node:path";

const flags = [
  "--headless", "--remote-debugging-pipe", "--enable-gpu", "--use-angle=swiftshader",
  "--enable-unsafe-swiftshader", "--enable-gpu-rasterization", "--ignore-gpu-blocklist",
  "--disable-gpu-process-crash-limit",
];

// Chromium can't use its sandbox when root runs it. It only opens the site that's under test.
if (process.getuid() === 0) flags.push("--no-sandbox");

const types = { ".html": "text/html", ".js": "text/javascript", ".css": "text/css" };

function serve(request, response) {
  const file = path.join(process.env.SITE, request.url === "/" ? "index.html" : request.url);
  fs.readFile(file, (error, body) => {
    response.writeHead(error ? 404 : 200, { "content-type": types[path.extname(file)] ?? "text/plain" });
    response.end(body);
  });
}

// Calls `steps` with the site's address, and a function that sends a DevTools command.
export async function withChromium(steps) {
  const server = http.createServer(serve).listen(0, "127.0.0.1");
  await once(server, "listening");
  const profile = fs.mkdtempSync(path.join(os.tmpdir(), "winter-herd-"));
  const program = process.env.CHROME_PATH ?? process.env.CHROME ?? "chromium";
  const browser = spawn(program, [...flags, `--user-data-dir=${profile}`], {
    stdio: ["ignore", "ignore", "ignore", "pipe", "pipe"],
    timeout: 240_000,
  });
  const exited = once(browser, "exit");

  const waiting = new Map();
  let unread = "";
  browser.stdio[4].setEncoding("utf8").on("data", (text) => {
    const messages = (unread + text).split("\0");
    unread = messages.pop();
    for (const reply of messages.map((message) => JSON.parse(message))) waiting.get(reply.id)?.(reply);
  });

  const send = (method, params = {}, sessionId) =>
    new Promise((resolve, reject) => {
      const id = waiting.size + 1;
      waiting.set(id, ({ error, result }) => (error ? reject(Error(error.message)) : resolve(result)));
      browser.stdio[3].write(JSON.stringify({ id, method, params, sessionId }) + "\0");
    });

  try {
    await Promise.race([
      steps(`http://127.0.0.1:${server.address().port}/`, send),
      exited.then(() => Promise.reject(Error("Chromium stopped"))),
    ]);
  } finally {
    browser.kill();
    await exited;
    server.close();
    fs.rmSync(profile, { recursive: true, force: true, maxRetries: 10 });
  }
}
