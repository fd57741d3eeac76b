#!/usr/bin/env node
// Accepts the largest batches: one over 200 days with the largest counts, and one of the longest
// explanations on a single day. Both have to be there after a restart.
import assert from "node:assert/strict";
import { ask, becomeLead, call, daysAgo, kill, signIn, start } from "./lib/server.mjs";

const [batchSize, largest] = [200, 999_999_999_999_999];
const inReview = async () => (await ask("inbox/current")).in_review.map(item => item.explanation.version);

await start({ printsMail: true });
const me = await signIn();
await call("pipeline/add_stage", { details: { name: "Arrival", team: "Edge", member_ids: [me] } });

const days = Array.from({ length: batchSize + 1 }, (_, age) => daysAgo(age + 1));
const explain = (day, amount, note) =>
  call("explain/propose", { gap: { day, step_id: "1-1", size: largest }, details: { amount, reason: "other", note } });

await Promise.all(days.map(async day => {
  await call("counts/save", { day, stage_id: 1, change: { was: {}, now: { received: largest, sent: 0 } } });
  if (day !== days[0]) await explain(day, largest, "All of it.");
}));

// The lead and the admin each accept the other's.
await becomeLead();
for (let made = 0; made < batchSize; made++) await explain(days[0], 1, "😀".repeat(2_000));
const queue = await inReview();
await call("review/accept_batch", { seen: queue.slice(0, batchSize) });
await signIn();
await call("review/accept_batch", { seen: queue.slice(batchSize) });
await kill();
await start();

assert.deepEqual(await inReview(), []);
assert.equal((await ask("history/of_day", { day: days[0] })).length, 1 + 2 * batchSize);
assert.deepEqual((await ask("days/report", { day: days[0] })).remainder, { lost: largest - batchSize, extra: 0 });
assert.deepEqual((await ask("days/report", { day: days.at(-1) })).remainder, { lost: 0, extra: 0 });
process.exit(0);
