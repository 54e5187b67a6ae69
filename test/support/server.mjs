// What the scripts in test/ share: the built server on an empty folder, and ways to call it.
import assert from "node:assert/strict";
import { spawn } from "node:child_process";
import { mkdtempSync, rmSync } from "node:fs";
import { tmpdir } from "node:os";
import { join } from "node:path";
import { createInterface } from "node:readline";
import { setTimeout as sleep } from "node:timers/promises";

const { PROGRAM, URL } = process.env;
const password = "a-password";

const DATA = mkdtempSync(join(tmpdir(), "flood-"));
const SMTP = process.env.TEST_RELAY ?? "log";
const settings = { DATA, SMTP, ADMIN_EMAIL: "admin@example.com", ADMIN_PASSWORD: password };
const server = spawn(PROGRAM, { env: { ...process.env, ...settings }, timeout: 300_000 });
const stopped = new Promise((resolve) => server.on("close", resolve));
let log = "";
let recipient = "";
const codes = new Map();
createInterface({ input: server.stderr }).on("line", (line) => {
  log = `${log}${line}\n`.slice(-10_000);
  recipient = line.match(/mail: not sent, to "(.+?)"/)?.[1] ?? recipient;
  const code = line.match(/reset#(\w+)"/)?.[1];
  if (code) codes.set(recipient, code);
});

export async function post(cookie, path, args = {}) {
  const headers = { cookie, origin: URL, "content-type": "application/json" };
  const reply = await fetch(`${URL}/_calls/${path}`, {
    method: "POST",
    headers,
    body: JSON.stringify(args),
  });

  const session = reply.headers.get("set-cookie")?.split(";")[0];
  return { status: reply.status, body: await reply.json(), session };
}

export async function send(cookie, path, args) {
  const { status, body } = await post(cookie, path, args);
  assert.equal(status, 200, `${path} got ${status}: ${body?.message ?? body?.error}`);
  return body;
}

export async function wait_for(find) {
  for (let tries = 0; tries < 600; tries++) {
    const found = await find();
    if (found) return found;
    await sleep(100);
  }

  assert.fail(`waited a minute in vain. The server's log ends:\n${log}`);
}

export async function sign_in(email) {
  return (await post("", "account/sign_in", { email, password })).session;
}

// Returns the code in their link.
export async function invite(contractor, name, assignment) {
  const email = `${name}@example.com`;
  await send(contractor, "people/invite", { name, email, assignment });
  return wait_for(() => codes.get(email));
}

export function accept(code) {
  return post("", "reset/set_password", { code, password });
}

// Gives `scene` the first contractor's session, and then stops the server.
export async function play(scene) {
  try {
    await wait_for(() => fetch(`${URL}/healthz`).catch(() => null));
    await scene(await sign_in(settings.ADMIN_EMAIL));
  } finally {
    server.kill();
    await stopped;
    rmSync(DATA, { recursive: true });
  }
}
