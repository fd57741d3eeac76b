#!/usr/bin/env node
// One account sends the longest explanations until it's refused, and every screen still has to load.
import assert from "node:assert/strict";
import { call, daysAgo, post, signIn, start } from "./lib/server.mjs";

const [dayCount, explanationsPerDay] = [1_000, 20];
const details = { amount: 1, reason: "other", note: "😀".repeat(2_000) };

await start();
const me = await signIn();
await call("pipeline/add_stage", { details: { name: "Arrival", team: "Edge", member_ids: [me] } });

async function flood(day) {
  const counts = { day, stage_id: 1, change: { was: {}, now: { received: 100, sent: 0 } } };
  const explanation = { gap: { day, step_id: "1-1", size: 100 }, details };
  const calls = [["counts/save", counts], ...Array(explanationsPerDay).fill(["explain/propose", explanation])];
  for (const [name, args] of calls) {
    const { status, text } = await post(name, args);
    if (status === 409) return;
    assert.equal(status, 200, `${name}: ${text}`);
  }
}

const days = Array.from({ length: dayCount }, (_, age) => daysAgo(age + 1));
for (let at = 0; at < dayCount; at += 10) await Promise.all(days.slice(at, at + 10).map(flood));

// The header of every screen shows this number.
await call("inbox/waiting_for_me");
await call("inbox/current");
for (const name of ["inbox/of_period", "overview/of_period", "counts/of_my_teams"]) {
  await call(name, { period: { length: 92 } });
}

await call("spreadsheet/of_days", { days: days.slice(0, 92) });
for (const name of ["days/report", "history/of_day"]) await call(name, { day: days[0] });
await call("gaps/report", { day: days[0], step_id: "1-1" });
process.exit(0);
