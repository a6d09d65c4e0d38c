// Starts the built server for a script, and calls its exports as the page would.
import { spawn } from "node:child_process";
import { randomUUID } from "node:crypto";
import { setTimeout as sleep } from "node:timers/promises";

const password = "a-long-password";

const server = spawn(process.env.PROGRAM, {
  env: {
    ...process.env,
    ADMIN_EMAIL: "admin@example.com",
    ADMIN_PASSWORD: password,
    SMTP: "log",
    STET_BEHIND_PROXY: "none",
  },
  timeout: 300_000,
});

let output = "";
for (const stream of [server.stdout, server.stderr]) stream.on("data", text => output += text);
process.on("exit", () => server.kill());

async function waitFor(what, find) {
  for (let tries = 0; tries < 600; tries++) {
    const found = await find();
    if (found) return found;
    await sleep(50);
  }

  throw new Error(`gave up waiting for ${what}. The server said:\n${output}`);
}

await waitFor("the server", () => fetch(`${process.env.URL}/healthz`).catch(() => null));

class Client {
  cookie = "";

  post(name, args = {}) {
    return fetch(`${process.env.URL}/_calls/${name}`, {
      method: "POST",
      headers: {
        "content-type": "application/json",
        "idempotency-key": randomUUID(),
        origin: process.env.URL,
        cookie: this.cookie,
      },
      body: JSON.stringify(args),
    });
  }

  // Returns the result, and throws unless the call succeeds.
  async send(name, args) {
    const reply = await this.post(name, args);
    if (!reply.ok) throw new Error(`${name} got ${reply.status}: ${await reply.text()}`);
    this.cookie = reply.headers.getSetCookie()[0]?.split(";")[0] ?? this.cookie;
    return reply.json();
  }
}

export async function signedIn(name) {
  const client = new Client();
  await client.send("account/sign_in", { email: `${name}@example.com`, password });
  return client;
}

export async function invited(admin, name, role) {
  const since = output.length;
  await admin.send("people/invite", { name, email: `${name}@example.com`, role });
  const code = await waitFor("a mail", () => output.slice(since).match(/reset#([\w.-]+)[^\w.-]/)?.[1]);
  await new Client().send("reset/set_password", { code, password });
  return signedIn(name);
}
