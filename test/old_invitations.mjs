#!/usr/bin/env node
// Opens data that was saved by the last build that didn't record who sent an invitation. Dee is an
// admin there, and has invited Eve and Hal.
import assert from "node:assert/strict";
import { ask, call, signIn, start, unpack } from "./lib/server.mjs";

const people = () => ask("people/list");
const invitations = async () => (await people()).filter(it => it.is_invited).map(it => [it.name, it.invited_by ?? null]);

unpack("before_inviters");
await start({ printsMail: true });
await signIn();

const dee = (await people()).find(it => it.name === "Dee").id;
await call("people/set_role", { id: dee, role: "lead" });
await call("people/set_disabled", { id: dee, is_disabled: true });
assert.deepEqual(await invitations(), [["Eve", null], ["Hal", null]]);

await call("people/invite", { name: "Hal", email: "hal@example.com", role: "engineer" });
assert.deepEqual(await invitations(), [["Eve", null], ["Hal", "Admin"]]);
process.exit(0);
