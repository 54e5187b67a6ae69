#!/usr/bin/env node
// One buyer sends the largest orders to the built server, many at once and as fast as it takes
// them. They have to be stopped while everyone else's screens still work.
import assert from "node:assert/strict";
import { spawn } from "node:child_process";
import { mkdtempSync, rmSync } from "node:fs";
import { tmpdir } from "node:os";
import { join } from "node:path";
import { setTimeout as sleep } from "node:timers/promises";

const { PROGRAM, URL } = process.env;
const password = "a-password";

const at_once = 16;
const give_up_after = 10_000;

const DATA = mkdtempSync(join(tmpdir(), "flood-"));
const settings = { DATA, SMTP: "log", ADMIN_EMAIL: "admin@example.com", ADMIN_PASSWORD: password };
const server = spawn(PROGRAM, { env: { ...process.env, ...settings }, timeout: 300_000 });
const stopped = new Promise((resolve) => server.on("close", resolve));
let log = "";
server.stderr.on("data", (text) => (log = (log + text).slice(-10_000)));

async function post(cookie, path, args = {}) {
  const headers = { cookie, origin: URL, "content-type": "application/json" };
  const reply = await fetch(`${URL}/_calls/${path}`, {
    method: "POST",
    headers,
    body: JSON.stringify(args),
  });

  const session = reply.headers.get("set-cookie")?.split(";")[0];
  return { status: reply.status, body: await reply.json(), session };
}

async function send(cookie, path, args) {
  const { status, body } = await post(cookie, path, args);
  assert.equal(status, 200, `${path} got ${status}: ${body?.message ?? body?.error}`);
  return body;
}

async function wait_for(find) {
  for (let tries = 0; tries < 600; tries++) {
    const found = await find();
    if (found) return found;
    await sleep(100);
  }

  assert.fail(`waited a minute in vain. The server's log ends:\n${log}`);
}

async function sign_in(email) {
  return (await post("", "account/sign_in", { email, password })).session;
}

// Adds a house and its buyer, and returns them with a way to order there.
async function new_buyer(contractor, name) {
  const details = { name, address: "" };
  const house_id = await send(contractor, "setup/add_house", { details, rooms: ["Kitchen"] });
  const [email, assignment] = [`${name}@example.com`, { role: "buyer", house_id }];
  log = "";
  await send(contractor, "people/invite", { name, email, assignment });
  const [, code] = await wait_for(() => log.match(/reset#(\w+)"/));
  await send("", "reset/set_password", { code, password });

  const cookie = await sign_in(email);
  const room_id = (await send(cookie, "houses/one", { house_id })).rooms[0].id;
  const [{ quote }] = await send(cookie, "ordering/offers", { house_id, room_id });
  const largest = { seen: quote, quantity: 99, placement: "😀".repeat(300) };
  return {
    order: () => post(cookie, "ordering/place", largest),
    remove: (order_id) => send(cookie, "orders/remove", { id: { house_id, room_id, order_id } }),
  };
}

// Returns how many orders were accepted.
async function flood(buyer, after_each = () => {}) {
  let accepted = 0;
  const keep_ordering = async () => {
    while (accepted < give_up_after) {
      const { status, body } = await buyer.order();
      if (status !== 200) return assert.equal(body.kind, "invalid", JSON.stringify(body));
      accepted += 1;
      await after_each(body);
    }
  };

  await Promise.all(Array.from({ length: at_once }, keep_ordering));
  return accepted;
}

try {
  await wait_for(() => fetch(`${URL}/healthz`).catch(() => null));
  const contractor = await sign_in(settings.ADMIN_EMAIL);
  await send(contractor, "extras/add_common");

  const kept = await flood(await new_buyer(contractor, "ann"));
  assert.equal(kept, 500);
  await send(contractor, "houses/list");
  assert.equal((await send(contractor, "wiring/on_site"))[0].items.length, kept);
  assert.equal((await send(contractor, "orders/on_site")).length, kept);

  // An order that's removed at once still leaves two entries in the history, which stay for good.
  // The last few orders may be accepted before their removals are written.
  const bo = await new_buyer(contractor, "bo");
  const taken_back = await flood(bo, bo.remove);
  assert.ok(5_000 <= taken_back && taken_back <= 5_000 + at_once / 2, `${taken_back} were accepted`);

  const neighbor = await new_buyer(contractor, "cy");
  assert.equal((await neighbor.order()).status, 200);
} finally {
  server.kill();
  await stopped;
  rmSync(DATA, { recursive: true });
}
