#!/usr/bin/env node
// Runs the committed tests as a newcomer would, in a clean clone and with an empty cache. That takes
// about ten minutes on four cores. Start it at the top of the project.
import assert from "node:assert/strict";
import { execFileSync, spawn } from "node:child_process";
import { once } from "node:events";
import { mkdtemp, rm } from "node:fs/promises";
import { availableParallelism, tmpdir } from "node:os";
import { join } from "node:path";

// Stet runs a test on each core, and now and then has a second browser open for each. With more,
// pages load so slowly that a pass is only luck.
const mostBrowsers = 2 * availableParallelism();

// Counts the browsers that a process has started, however indirectly, and not their own helpers.
function countBrowsers(pid) {
  const processes = execFileSync("ps", ["-A", "-o", "pid=,ppid=,comm="], { encoding: "utf8" })
    .trim().split("\n").map(line => line.match(/(\d+) +(\d+) +(.*)/))
    .map(([, id, parent, name]) => ({ id: Number(id), parent: Number(parent), name }));
  const under = id => processes
    .filter(child => child.parent == id)
    .reduce((count, child) => count + (/chrom/i.test(child.name) ? 1 : under(child.id)), 0);
  return under(pid);
}

async function runTests(project, cache) {
  const stet = spawn("stet", ["test", "--thorough", "--scripts"], {
    cwd: project,
    env: { ...process.env, STET_CACHE: cache },
    stdio: ["ignore", "inherit", "pipe"],
    timeout: 30 * 60_000,
  });
  let report = "", browsers = 0;
  stet.stderr.setEncoding("utf8").on("data", text => { report += text; }).pipe(process.stderr);
  const counting = setInterval(() => { browsers = Math.max(browsers, countBrowsers(stet.pid)); }, 2000);
  const [exitCode] = await once(stet, "close").finally(() => clearInterval(counting));
  return { exitCode, verdict: report.trim().split("\n").at(-1), browsers };
}

const folder = await mkdtemp(join(tmpdir(), "kiln-"));
try {
  const project = join(folder, "project");
  execFileSync("git", ["clone", "--quiet", ".", project]);
  const start = Date.now();
  const { exitCode, verdict, browsers } = await runTests(project, join(folder, "cache"));
  const seconds = Math.round((Date.now() - start) / 1000);
  console.log(`That took ${seconds} s, with up to ${browsers} browsers at once.`);

  assert.equal(exitCode, 0, "the tests failed");
  // If anything was skipped, the verdict goes on to say so.
  assert.equal(verdict, "test: passed.");
  assert.ok(browsers > 0, "no browser was seen, so the count shows nothing");
  assert.ok(browsers <= mostBrowsers, `more than ${mostBrowsers} browsers were open at once`);
} finally {
  await rm(folder, { recursive: true, force: true, maxRetries: 10 });
}
