#!/usr/bin/env node
// After one visit, the built page opens and works with its server gone and the browser restarted.
// A page test can't show that, since it has no service worker.
import assert from "node:assert/strict";
import { mkdtemp, rm } from "node:fs/promises";
import { tmpdir } from "node:os";
import { join } from "node:path";
import { withPage } from "./support/chromium.mjs";
import { address, cutNetwork } from "./support/server.mjs";

const profile = await mkdtemp(join(tmpdir(), "tap-to-ask-"));

function margins(page) {
  return page.until("the excerpt", () =>
    [...document.querySelectorAll("main .excerpt-row:not(.gap) .margin")]
      .map((margin) => margin.textContent.trim())
      .join(" "));
}

try {
  await withPage(profile, address, (page) =>
    page.until("the page to save a copy of itself", async () => {
      const worker = (await navigator.serviceWorker.getRegistration())?.active;
      return worker?.state === "activated";
    }));

  cutNetwork();
  await assert.rejects(fetch(address));

  // The first visit never went past the first step.
  await withPage(profile, address, async (page) => {
    await page.click("Airtime that adds up wrong");
    await page.click("Line 20");
    await page.click("Ask about this");
    assert.equal(await margins(page), "1| 3| 13| 15| 17| 19| 20>");
    assert.equal(await page.run(async () => (await fetch("icon.png")).status), 200);
    await page.until("the draft to be saved", () =>
      Object.values(localStorage).some((saved) => saved.includes(`"first":20`)));
  });

  // A phone reopens a tab at the address that it had.
  await withPage(profile, `${address}?step=ask`, async (page) => {
    assert.equal(await margins(page), "1| 3| 13| 15| 17| 19| 20>");
  });
} finally {
  cutNetwork();
  await rm(profile, { recursive: true, force: true, maxRetries: 10 });
}
