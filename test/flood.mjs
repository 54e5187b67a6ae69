#!/usr/bin/env node
// One buyer sends the largest orders or requests to the built server, many at once and as fast as it takes
// them. They have to be stopped while everyone else's screens still work.
import assert from "node:assert/strict";
import { setTimeout as sleep } from "node:timers/promises";
import { accept, invite, play, post, send, sign_in } from "./support/server.mjs";

const at_once = 16;
const give_up_after = 10_000;
const placement = "😀".repeat(300);

// Adds a house and its buyer, and returns them with a way to order there.
async function new_buyer(contractor, name) {
  const details = { name, address: "" };
  const house_id = await send(contractor, "setup/add_house", { details, rooms: ["Kitchen"] });
  const code = await invite(contractor, name, { role: "buyer", house_id });
  assert.equal((await accept(code)).status, 200);

  const cookie = await sign_in(`${name}@example.com`);
  const room_id = (await send(cookie, "houses/one", { house_id })).rooms[0].id;
  const [{ quote }] = await send(cookie, "ordering/offers", { house_id, room_id });
  const largest = { seen: quote, quantity: 99, placement };
  return {
    cookie,
    position: { house_id, room_id, stage: "open_walls" },
    ask: () => post(cookie, "requests/ask", largest),
    order: () => post(cookie, "ordering/place", largest),
    change_room: (id, to) =>
      post(cookie, "room_changes/change", { seen: { id, placement }, room_id: to, placement }),
    remove: (order_id) =>
      send(cookie, "orders/remove", { seen: { id: { house_id, room_id, order_id }, placement } }),
  };
}

// Returns how many were accepted.
async function flood(send_one, after_each = () => {}) {
  let accepted = 0;
  const keep_ordering = async () => {
    while (accepted < give_up_after) {
      const { status, body } = await send_one();
      if (status !== 200) return assert.equal(body.kind, "invalid", JSON.stringify(body));
      accepted += 1;
      await after_each(body);
    }
  };

  await Promise.all(Array.from({ length: at_once }, keep_ordering));
  return accepted;
}

await play(async (contractor) => {
  await send(contractor, "extras/add_common");

  const ann = await new_buyer(contractor, "ann");
  const kept = await flood(ann.order);
  assert.equal(kept, 500);
  await send(contractor, "houses/list");
  assert.equal((await send(contractor, "wiring/on_site"))[0].items.length, kept);
  assert.equal((await send(contractor, "orders/on_site")).length, kept);

  // An order that's removed at once still leaves two entries in the history, which stay for good.
  // The last few orders may be accepted before their removals are written.
  const bo = await new_buyer(contractor, "bo");
  const taken_back = await flood(bo.order, bo.remove);
  assert.ok(5_000 <= taken_back && taken_back <= 5_000 + at_once / 2, `${taken_back} were accepted`);

  assert.equal((await accept(await invite(contractor, "fay", { role: "foreman" }))).status, 200);
  const foreman = await sign_in("fay@example.com");
  const close_orders = async (buyer) => {
    const change = { was: null, now: new Date(Date.now() + 2_000).toISOString() };
    const args = { seen: buyer.position, zone_name: "UTC", change, is_for_all: false };
    await send(foreman, "deadlines/set", args);
    await sleep(2_100);
  };

  // Requests stop at the same limit, and a move lapses them all.
  const di = await new_buyer(contractor, "di");
  await close_orders(di);
  assert.equal(await flood(di.ask), 500);
  assert.equal((await send(foreman, "requests/on_site")).length, 500);
  await send(foreman, "stages/advance", { seen: di.position });
  assert.equal(await send(foreman, "requests/count"), 0);

  // So does the end of their buyer's sale.
  const flo = await new_buyer(contractor, "flo");
  await close_orders(flo);
  assert.equal(await flood(flo.ask), 500);
  const leaver = (await send(contractor, "people/list")).find((person) => person.name === "flo");
  const sale = { id: leaver.id, house_id: flo.position.house_id, is_still_buying: false };
  await send(contractor, "people/disable_buyer", sale);
  assert.equal(await send(foreman, "requests/count"), 0);

  // Once the history is full, a request that's waiting can be declined, but not accepted.
  const ed = await new_buyer(contractor, "ed");
  await close_orders(ed);
  const { house_id, room_id } = ed.position;
  const id = { house_id, room_id, request_id: (await ed.ask()).body };
  const decline = (request_id) =>
    send(foreman, "requests/decline", { id: { ...id, request_id }, reason: "😀".repeat(300) });
  const declined = await flood(ed.ask, decline);
  assert.ok(4_999 <= declined && declined <= 4_999 + at_once / 2, `${declined} were taken`);
  assert.match((await post(foreman, "requests/accept", { id })).body.message, /too many changes/);
  await decline(id.request_id);

  // A change of room works in a house that has 500 orders, until its history has 10,000 entries.
  const house = { house_id: ann.position.house_id };
  await send(contractor, "setup/add_room", { ...house, name: "Den" });
  const [kitchen, den] = (await send(contractor, "houses/one", house)).rooms.map((room) => room.id);
  const statement = () => send(contractor, "orders/in_house", house);
  const before = await statement();
  const ids = before.map((order) => ({ ...order.id }));
  const change_next = async () => {
    const id = ids.shift();
    const room_id = id.room_id === kitchen ? den : kitchen;
    const reply = await ann.change_room(id, room_id);
    ids.push(reply.status === 200 ? { ...id, room_id } : id);
    return reply;
  };

  assert.equal(await flood(change_next), 10_000 - kept);
  assert.match((await change_next()).body.message, /too many changes/);
  const owed = (orders) => orders.map((order) => `${order.id.order_id} ${order.total}`).sort();
  assert.deepEqual(owed(await statement()), owed(before));
  await send(ann.cookie, "orders/remove", { seen: { id: ids.at(-1), placement } });

  // The longest place fits in a refusal, and the longest reason in a cancellation.
  const old_tick = { seen: { id: ids[0], placement: "By the sink" }, is_wired: true };
  assert.ok((await post(foreman, "wiring/set_wired", old_tick)).body.message.includes(placement));
  await send(contractor, "orders/cancel", { seen: { id: ids[0], placement }, reason: placement });
  assert.equal((await statement()).length, kept - 2);

  const neighbor = await new_buyer(contractor, "cy");
  assert.equal((await neighbor.order()).status, 200);
});
