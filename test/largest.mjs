#!/usr/bin/env node
// Fills the built server with the longest period, a long pipeline and the largest counts, restarts
// it, and checks the totals against sums worked out here.
import assert from "node:assert/strict";
import { spawn } from "node:child_process";
import { randomUUID } from "node:crypto";
import { once } from "node:events";
import { setTimeout as sleep } from "node:timers/promises";

const { PROGRAM, URL } = process.env;
const [stageCount, dayCount, largest] = [11, 92, 999_999_999_999_999];
const admin = { email: "admin@example.com", password: "a-long-password" };
let server, cookie = "";

async function start() {
  const env = { ...process.env, ADMIN_EMAIL: admin.email, ADMIN_PASSWORD: admin.password };
  server = spawn(PROGRAM, { env, stdio: "ignore" });
  for (let tries = 0; tries < 300; tries++) {
    if (await fetch(`${URL}/healthz`).then(reply => reply.ok, () => false)) return;
    await sleep(100);
  }
  assert.fail("the server didn't start");
}

async function call(name, args = {}) {
  const reply = await fetch(`${URL}/_calls/${name}`, {
    method: "POST",
    headers: { "content-type": "application/json", "idempotency-key": randomUUID(), origin: URL, cookie },
    body: JSON.stringify(args),
  });
  const text = await reply.text();
  assert.equal(reply.status, 200, `${name}: ${text}`);
  cookie = reply.headers.get("set-cookie")?.split(";")[0] ?? cookie;
  return text;
}

const daysAgo = days => new Date(Date.now() - days * 86_400_000).toISOString().slice(0, 10);

process.on("exit", () => server?.kill("SIGKILL"));
await start();
await call("account/sign_in", admin);
const me = JSON.parse(await call("people/list"))[0].id;
const days = Array.from({ length: dayCount }, (_, age) => daysAgo(age + 1));

for (let stage = 1; stage <= stageCount; stage++) {
  await call("pipeline/add_stage", { details: { name: `Stage ${stage}`, team: "Ops", member_ids: [me] } });
}

// Each stage loses everything, and the next one finds it all again.
await Promise.all(days.map(async day => {
  for (let stage = 1; stage <= stageCount; stage++) {
    await call("counts/save", { day, stage_id: stage, change: { was: {}, now: { received: largest, sent: 0 } } });
  }
}));

server.kill("SIGKILL");
await once(server, "exit");
await start();

// These totals are too large for a JavaScript number, so they're compared as text.
const overview = await call("overview/of_period", { period: { length: dayCount, until: days[0] } });
const total = steps => BigInt(largest) * BigInt(dayCount * steps);
assert.ok(overview.includes(`{"lost":${total(stageCount)},"extra":${total(stageCount - 1)}}`), overview.slice(-300));

const sheet = JSON.parse(await call("spreadsheet/of_period", { period: { length: dayCount, until: days[0] } }));
assert.equal(sheet.trim().split("\n").length, 1 + dayCount * (2 * stageCount - 1));
process.exit(0);
