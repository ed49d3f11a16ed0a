#!/usr/bin/env node
// Another program drops a chosen language, whether the browser or a phone's keyboard pastes it.
// A page test can't show that, since its pastes don't send the events that these do.
import assert from "node:assert/strict";
import { mkdtemp, rm } from "node:fs/promises";
import { tmpdir } from "node:os";
import { join } from "node:path";
import { withPage } from "./support/chromium.mjs";
import { address, cutNetwork } from "./support/server.mjs";

const profile = await mkdtemp(join(tmpdir(), "tap-to-ask-"));

function selectAll(page) {
  return page.until("the field", () => {
    const field = document.querySelector("textarea");
    field.focus();
    field.select();
    return true;
  });
}

async function byKeyboard(page, text) {
  await selectAll(page);
  await page.send("Input.insertText", { text });
}

async function byClipboard(page, text) {
  const command = (name) => page.send("Input.dispatchKeyEvent", { type: "keyDown", commands: [name] });
  await page.run((value) => {
    const field = Object.assign(document.createElement("textarea"), { id: "copied", value });
    document.body.append(field);
    field.focus();
    field.select();
  }, text);
  await command("copy");
  await page.run(() => document.getElementById("copied").remove());
  await selectAll(page);
  await command("paste");
}

// Waits for the draft to be saved with this code, and returns its chosen language.
async function chosenFor(page, code) {
  const draft = await page.until("the draft to be saved", (text) =>
    Object.values(sessionStorage).find((saved) => saved.includes(JSON.stringify(text))), code);
  return draft.match(/"language":"(\w+)"/)?.[1];
}

try {
  await withPage(profile, address, async (page) => {
    await page.until("the page to start", () => document.readyState === "complete");
    for (const paste of [byKeyboard, byClipboard]) {
      await paste(page, "a;\nb;\nc;");
      await page.until("the menu", () => {
        const menu = document.querySelector("select");
        menu.value = "php";
        return menu.dispatchEvent(new Event("change", { bubbles: true }));
      });

      for (const [code, language] of [["a;\nb;\nd;", "php"], ["a;\ne;\nf;", undefined]]) {
        await paste(page, code);
        assert.equal(await chosenFor(page, code), language);
      }
    }
  });
} finally {
  cutNetwork();
  await rm(profile, { recursive: true, force: true, maxRetries: 10 });
}
