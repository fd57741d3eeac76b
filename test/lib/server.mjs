// Starts the built server for a script, and calls it as whoever signed in last.
import assert from "node:assert/strict";
import { execFileSync, spawn } from "node:child_process";
import { randomUUID } from "node:crypto";
import { once } from "node:events";
import { mkdirSync } from "node:fs";
import { setTimeout as sleep } from "node:timers/promises";

const { PROGRAM, URL } = process.env;
const admin = { email: "admin@example.com", password: "a-long-password" };
let server, cookie = "", printed = "";

process.on("exit", () => server?.kill("SIGKILL"));

// Gives the server the data that an earlier build saved.
export function unpack(name) {
  mkdirSync("data", { mode: 0o700 });
  execFileSync("tar", ["-xzf", `${import.meta.dirname}/${name}.tar.gz`, "--no-same-owner", "-C", "data"]);
}

export async function start({ printsMail = false } = {}) {
  const env = { ...process.env, ADMIN_EMAIL: admin.email, ADMIN_PASSWORD: admin.password };
  if (printsMail) env.SMTP = "log";
  server = spawn(PROGRAM, { env, stdio: printsMail ? "pipe" : "ignore" });
  for (const stream of [server.stdout, server.stderr]) stream?.on("data", text => printed += text);
  for (let tries = 0; tries < 300; tries++) {
    if (await fetch(`${URL}/healthz`).then(reply => reply.ok, () => false)) return;
    await sleep(100);
  }
  assert.fail("the server didn't start");
}

export async function kill() {
  server.kill("SIGKILL");
  await once(server, "exit");
}

export async function post(name, args = {}) {
  const reply = await fetch(`${URL}/_calls/${name}`, {
    method: "POST",
    headers: { "content-type": "application/json", "idempotency-key": randomUUID(), origin: URL, cookie },
    body: JSON.stringify(args),
  });
  cookie = reply.headers.get("set-cookie")?.split(";")[0] ?? cookie;
  return { status: reply.status, text: await reply.text() };
}

export async function call(name, args = {}) {
  const { status, text } = await post(name, args);
  assert.equal(status, 200, `${name}: ${text}`);
  return text;
}

export const ask = async (name, args) => JSON.parse(await call(name, args));

// Returns the admin's id.
export async function signIn() {
  await call("account/sign_in", admin);
  return (await ask("people/list"))[0].id;
}

// The admin invites a lead, who then signs in. The server has to have been started with `printsMail`.
export async function becomeLead() {
  const [email, password] = ["lena@example.com", "another-long-password"];
  await call("people/invite", { name: "Lena", email, role: "lead" });
  const code = () => printed.match(/reset#(\w+)"/)?.[1];
  for (let tries = 0; tries < 300 && !code(); tries++) await sleep(100);
  await call("reset/set_password", { code: code(), password });
  await call("account/sign_in", { email, password });
}

export const daysAgo = days => new Date(Date.now() - days * 86_400_000).toISOString().slice(0, 10);
