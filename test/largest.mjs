#!/usr/bin/env node
// Fills the built server with the longest period, a long pipeline and the largest counts, restarts
// it, and checks the totals against sums worked out here.
import assert from "node:assert/strict";
import { ask, call, daysAgo, kill, post, signIn, start } from "./lib/server.mjs";

const [stageCount, dayCount, largest] = [11, 92, 999_999_999_999_999];

await start();
const me = await signIn();
const days = Array.from({ length: dayCount }, (_, age) => daysAgo(age + 1));

for (let stage = 1; stage <= stageCount; stage++) {
  await call("pipeline/add_stage", { details: { name: `Stage ${stage}`, team: "Ops", member_ids: [me] } });
}

// Each stage loses everything, and the next one finds it all again.
await Promise.all(days.map(async day => {
  for (let stage = 1; stage <= stageCount; stage++) {
    await call("counts/save", { day, stage_id: stage, change: { was: {}, now: { received: largest, sent: 0 } } });
  }
}));

await kill();
await start();

// These totals are too large for a JavaScript number, so they're compared as text.
const overview = await call("overview/of_period", { period: { length: dayCount, until: days[0] } });
const total = steps => BigInt(largest) * BigInt(dayCount * steps);
assert.ok(overview.includes(`{"lost":${total(stageCount)},"extra":${total(stageCount - 1)}}`), overview.slice(-300));

const sheet = await ask("spreadsheet/of_days", { days });
assert.equal(sheet.trim().split("\n").length, 1 + dayCount * (2 * stageCount - 1));
assert.equal((await post("spreadsheet/of_days", { days: [...days, daysAgo(0)] })).status, 400);
process.exit(0);
