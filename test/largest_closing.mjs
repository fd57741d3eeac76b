#!/usr/bin/env node
// Closes the longest period in one call, with a long pipeline, the largest counts and many settings,
// and checks that it's still closed, with the same limits, after a new setting and a restart.
import assert from "node:assert/strict";
import { ask, call, daysAgo, kill, post, signIn, start } from "./lib/server.mjs";

const [stageCount, dayCount, settingsPerStep] = [11, 92, 50];
const [largest, limit] = [999_999_999_999_999, 99_999_999_999_999];

await start();
const me = await signIn();
const days = Array.from({ length: dayCount }, (_, age) => daysAgo(age + 1));
const period = { length: dayCount, until: days[0] };

for (let stage = 1; stage <= stageCount; stage++) {
  await call("pipeline/add_stage", { details: { name: `Stage ${stage}`, team: "Ops", member_ids: [me] } });
}

// Each stage loses nearly a tenth, and the next one finds it again.
const counts = { received: largest, sent: largest - 90_000_000_000_000 };
await Promise.all(days.map(async day => {
  for (let stage = 1; stage <= stageCount; stage++) {
    await call("counts/save", { day, stage_id: stage, change: { was: {}, now: counts } });
  }
}));

await Promise.all((await ask("tolerances/list")).steps.map(async step => {
  for (let made = 1; made <= settingsPerStep; made++) {
    await call("tolerances/set", { step_id: step.id, tolerance: made / 5, start: days.at(-1) });
  }
}));

// The server refuses what the page's field would.
for (const tolerance of [10.001, -1, 0.0005]) {
  assert.equal((await post("tolerances/set", { step_id: "1-1", tolerance, start: days[0] })).status, 400);
}

const seen = (await ask("overview/of_period", { period })).days.map(day => day.standing.version);
await call("closing/close", { seen });
await call("tolerances/set", { step_id: "1-1", tolerance: 0, start: days.at(-1) });
await kill();
await start();

const rows = (await ask("spreadsheet/of_days", { days })).replaceAll('"', "").trim().split("\r\n").slice(1);
assert.equal(rows.filter(row => row.endsWith(",within,yes")).length, dayCount * (2 * stageCount - 1));
assert.equal(rows.filter(row => row.endsWith(`,${limit},within,yes`)).length, dayCount * stageCount);

const { version } = (await ask("days/report", { day: days[0] })).standing;
for (const reason of [" ", "😀".repeat(2_001)]) {
  assert.equal((await post("closing/reopen", { seen: version, reason })).status, 400);
}

await call("closing/reopen", { seen: version, reason: "😀".repeat(2_000) });
assert.deepEqual((await ask("days/report", { day: days[0] })).standing.obstacles, ["1 gap is over its limit."]);
process.exit(0);
