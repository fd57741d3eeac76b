#!/usr/bin/env node
// Opens data that was saved by the last build without tolerances or closed days. It has one Sunday:
// Arrival received 1,000 and sent 900, with that loss explained and accepted, Filtering has no
// counts, and Billing received and sent 800.
import assert from "node:assert/strict";
import { ask, call, signIn, start, unpack } from "./lib/server.mjs";

const day = "2026-02-22";
const period = { length: 14, until: day };

unpack("before_tolerances");
await start();
await signIn();

assert.deepEqual((await ask("tolerances/list")).settings, []);
assert.equal((await ask("history/of_day", { day })).length, 4);

// The page works out 50.0% from these two.
const overview = await ask("overview/of_period", { period });
assert.deepEqual(overview.remainder, { lost: 100, extra: 0 });
assert.deepEqual(overview.reasons, [{ reason: "duplicates", events: 100 }]);

assert.deepEqual((await ask("spreadsheet/of_days", { days: overview.days.map(it => it.day) })).trim().split("\r\n").slice(1), [
  `${day},Inside Arrival,1000,900,100,0,0,clear,no`,
  `${day},Arrival → Filtering,900,,,,,,no`,
  `${day},Inside Filtering,,,,,,,no`,
  `${day},Filtering → Billing,,800,,,,,no`,
  `${day},Across missing counts since Arrival sent,900,800,100,100,,,no`,
  `${day},Inside Billing,800,800,0,0,0,clear,no`,
]);

// The day can go on to be closed.
await call("counts/save", { day, stage_id: 2, change: { was: {}, now: { received: 810, sent: 800 } } });
for (const step_id of ["1-2", "2-2"]) await call("tolerances/set", { step_id, tolerance: 10, start: day });
await call("closing/close", { seen: [(await ask("days/report", { day })).standing.version] });
process.exit(0);
