#!/usr/bin/env node
// A buyer loses their house while a slow relay is part of the way through taking their mail. A
// scene can't show that, since its relay takes each mail at once.
import assert from "node:assert/strict";
import { once } from "node:events";
import { createServer } from "node:net";
import { createInterface } from "node:readline";

const delivered = [];
const held = [];
let is_holding = false;
let open_count = 0;

const relay = createServer((socket) => {
  const say = (line) => socket.write(`${line}\r\n`);
  let to = "";
  let text = null;
  open_count += 1;
  socket.on("close", () => (open_count -= 1));
  say("220 ready");
  const lines = createInterface({ input: socket, crlfDelay: Infinity }).on("error", () => {});
  lines.on("line", (line) => {
    if (text !== null) {
      if (line !== ".") return (text += `${line}\n`);
      delivered.push({ to, text: text.replaceAll("=\n", "") });
      text = null;
      return say("250 taken");
    }

    to = line.match(/^RCPT TO:<(\w+)@/)?.[1] ?? to;
    if (line === "QUIT") return socket.end("221 bye\r\n");
    if (line !== "DATA") return say("250 ok");
    text = "";
    if (is_holding) held.push(() => say("354 go on"));
    else say("354 go on");
  });
});

await once(relay.listen(0, "127.0.0.1").unref(), "listening");
process.env.TEST_RELAY = `127.0.0.1:${relay.address().port}`;
process.env.MAIL_FROM = "app@example.com";
process.env.SITE_URL = process.env.URL;
const { accept, play, send, sign_in, wait_for } = await import("./support/server.mjs");

await play(async (contractor) => {
  const details = { name: "Lot 1", address: "" };
  const house_id = await send(contractor, "setup/add_house", { details, rooms: ["Kitchen"] });
  const here = { role: "buyer", house_id };
  for (const [name, assignment] of [["fay", { role: "foreman" }], ["ann", here], ["al", here]]) {
    await send(contractor, "people/invite", { name, email: `${name}@example.com`, assignment });
    const { text } = await wait_for(() => delivered.find((mail) => mail.to === name));
    assert.equal((await accept(text.match(/reset#(\w+)/)[1])).status, 200);
  }

  delivered.length = 0;
  is_holding = true;
  const room_id = (await send(contractor, "houses/one", { house_id })).rooms[0].id;
  await send(await sign_in("fay@example.com"), "deadlines/set", {
    seen: { house_id, room_id, stage: "open_walls" },
    zone_name: "UTC",
    change: { was: null, now: new Date(Date.now() + 3_600_000).toISOString() },
    is_for_all: false,
  });

  await wait_for(() => held.length === 2);
  const { id } = (await send(contractor, "people/list")).find((person) => person.name === "ann");
  await send(contractor, "people/assign", { id, change: { was: here, now: { role: "buyer" } } });
  for (const go_on of held) go_on();
  await wait_for(() => open_count === 0);
  assert.deepEqual(delivered.map((mail) => mail.to), ["al"]);
});
