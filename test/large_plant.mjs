#!/usr/bin/env node
// Half a million comparisons, which is two years of 200 stations with 20 questions. A script can't
// move the clock, so this makes them in one day, with more of each. It also opens an action for
// every question at every station.
import assert from "node:assert/strict";
import { readdirSync, readFileSync } from "node:fs";
import { invited, signedIn } from "./lib/server.mjs";

const [stationCount, questionCount, seniorCount] = [500, 100, 10];
const pairCount = stationCount * seniorCount;

async function repeat(count, make) {
  const made = [];
  for (let i = 0; i < count; i++) made.push(await make(i));
  return made;
}

const admin = await signedIn("admin");
const questions = await repeat(questionCount, i =>
  admin.send("checklist/add", { phrasing: { text: `Check ${i}?`, standard: "" } }));
const stations = await repeat(stationCount, i =>
  admin.send("stations/add", { details: { name: `Station ${i}`, line: "Trim", auditor_ids: [] } }));
const tom = await invited(admin, "tom", "team_leader");
const seniors = await repeat(seniorCount, i => invited(admin, `senior${i}`, "supervisor"));

// At first Tom passes everything, and each senior fails the last question.
function audit(auditor, station_id, failed = auditor === tom ? [] : questions.slice(-1)) {
  const entries = questions.map(wording_id =>
    ({ wording_id, verdict: failed.includes(wording_id) ? "failed" : "passed", note: "" }));

  const submission = { begun_at: new Date().toISOString(), entries };
  return auditor.send("audits/submit", { station_id, submission });
}

const audits = await repeat(stationCount, async i => {
  const routine = await audit(tom, stations[i]);
  return [routine, ...await Promise.all(seniors.map(senior => audit(senior, stations[i])))];
});

// If midnight came between two audits of a station, they aren't a pair.
const paired = pairCount - audits.flatMap(ids => ids.filter(id => id.day !== ids[0].day)).length;

// Tina then fails everything. Tom fixes each station's first question, and she confirms that.
const tina = await invited(admin, "tina", "team_leader");
await Promise.all(stations.map(async station_id => {
  const { lines } = await tina.send("reports/one", await audit(tina, station_id, questions));
  await tom.send("actions/report_fix", { id: lines[0].action_id, note: "Done" });
  await audit(tina, station_id, []);
}));

const scope = { period: "ever", line: "Trim", level: null };
const { station_id, day } = audits[0][0];
const mostFailed = (await tom.send("reports/one", audits[0][1])).lines.at(-1).action_id;
const query = { search: "", filter: "", sort: "", page: 1, page_size: 100 };

// Every query, with the arguments that give it the most to read.
const queries = {
  "account/me": [tom, {}],
  "action_lists/mine": [tom, { query }],
  "action_lists/with_status": [tom, { status: "open", line: "Trim", query }],
  "actions/one": [tom, { id: mostFailed }],
  "audits/briefing": [tom, { station_id }],
  "audits/server_time": [tom, {}],
  "board/current": [tom, {}],
  "checklist/setup": [admin, {}],
  "coverage/of_month": [tom, { month: day }],
  "evidence/about": [tom, { question_id: questions.at(-1), scope }],
  "history/my_pairs": [tom, {}],
  "history/of_month": [tom, { month: day, query }],
  "people/list": [admin, {}],
  "ranking/of_questions": [tom, { scope }],
  "reminders/at_station": [tom, { station_id }],
  "reports/one": [tom, { station_id, day, position: 0 }],
  "stations/setup": [admin, {}],
};

const source = new URL("../src/", import.meta.url);
const exported = readdirSync(source).filter(file => file.endsWith(".stet")).flatMap(file =>
  [...readFileSync(new URL(file, source), "utf8").matchAll(/^export query (\w+)/gm)]
    .map(([, name]) => file.replace(".stet", `/${name}`)));
assert.deepEqual(Object.keys(queries).sort(), exported.sort(), "list each query above");

// The server gives up on a request that goes over its limits on memory and time.
const results = {};
for (const [name, [client, args]] of Object.entries(queries)) {
  results[name] = await client.send(name, args);
}

const [ranking, evidence] = [results["ranking/of_questions"], results["evidence/about"]];
assert.equal(ranking.paired, paired);
assert.equal(ranking.total.both_passed, paired * (questionCount - 1));
assert.equal(ranking.questions[0].question_id, questions.at(-1));
assert.equal(ranking.questions[0].tally.senior_failed, paired);
assert.deepEqual(evidence.tally, ranking.questions[0].tally);

const closed = await tina.send("action_lists/with_status", {
  status: "closed",
  line: null,
  query: { ...query, page: 5 },
});

assert.deepEqual([closed.page.total, closed.page.rows.length], [stationCount, 100]);
assert.equal(results["action_lists/mine"].total, stationCount * (questionCount - 1));
assert.equal(results["action_lists/with_status"].page.total, stationCount * (questionCount - 1));
assert.equal(Object.keys(results["reminders/at_station"].fails).length, questionCount);

// Copies of `args`, in each of which one string is replaced by `text`.
function withText(args, text) {
  if (typeof args === "string") return [text];
  if (typeof args !== "object" || args === null) return [];
  return Object.entries(args).flatMap(([key, part]) =>
    withText(part, text).map(changed => ({ ...args, [key]: changed })));
}

// Whichever argument has nearly 2 MB of text, the query answers or refuses, and doesn't run out.
for (const text of ["t ".repeat(900_000), "é".repeat(900_000), "findings:x,".repeat(150_000)]) {
  for (const [name, [client, usual]] of Object.entries(queries)) {
    for (const args of withText(usual, text)) {
      const reply = await client.post(name, args);
      await reply.arrayBuffer();
      const sent = JSON.stringify(args).replace(text, `${text.slice(0, 12)}…`);
      assert.ok([200, 400, 404].includes(reply.status), `${name} got ${reply.status} for ${sent}`);
    }
  }
}

process.exit(0);
