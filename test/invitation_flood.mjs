#!/usr/bin/env node
// A contractor sends a great many invitations to the built server. He can still be removed, and the
// last of them stops just as the first does. INVITATIONS sets how many.
import assert from "node:assert/strict";
import { accept, invite, play, send, sign_in } from "./support/server.mjs";

const count = Number(process.env.INVITATIONS ?? 11_000);
const assignment = { role: "contractor" };

await play(async (owner) => {
  await accept(await invite(owner, "mal", assignment));
  const mal = await sign_in("mal@example.com");
  const { id } = (await send(owner, "people/list")).find((it) => it.name === "mal");

  const first = await invite(mal, "first", assignment);
  let sent = 0;
  const keep_inviting = async () => {
    while (sent < count) {
      await send(mal, "people/invite", { name: "x", email: `x${sent++}@example.com`, assignment });
    }
  };

  await Promise.all(Array.from({ length: 32 }, keep_inviting));
  const last = await invite(mal, "last", assignment);
  const others = await invite(owner, "fay", { role: "foreman" });

  await send(owner, "people/set_disabled", { id, is_disabled: true });
  const [to_first, to_last] = [await accept(first), await accept(last)];
  assert.equal(to_first.body.message, "This link has been used or has expired.");
  assert.deepEqual(to_last, to_first);
  assert.equal((await accept(others)).status, 200);
  assert.equal((await send(owner, "people/list")).filter((it) => it.is_stopped).length, count + 2);
});
