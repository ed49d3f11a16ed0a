// Serves the built site on the loopback address, until `cutNetwork` is called.
import { once } from "node:events";
import { readFile } from "node:fs/promises";
import { createServer } from "node:http";
import { extname, join } from "node:path";

// The page is meant to work from any folder of a site.
const folder = "/some/folder/";
const types = { ".html": "text/html", ".js": "text/javascript", ".png": "image/png" };

const server = createServer(async (request, response) => {
  const path = request.url.split("?")[0];
  const file = join(process.env.SITE, path.slice(folder.length) || "index.html");
  const body = path.startsWith(folder) && (await readFile(file).catch(() => null));
  if (!body) return response.writeHead(404).end();

  // With no-cache, the browser's ordinary cache can't stand in for the page's own copy.
  const type = types[extname(file)] ?? "text/plain";
  response.writeHead(200, { "content-type": type, "cache-control": "no-cache" }).end(body);
});

export function cutNetwork() {
  server.close();
  server.closeAllConnections();
}

await once(server.listen(0, "127.0.0.1"), "listening");
export const address = `http://127.0.0.1:${server.address().port}${folder}`;
