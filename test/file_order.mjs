#!/usr/bin/env node
// If a module with tests comes before app.stet in the order of their paths, Stet 56 starts a job for
// each module, and every job takes all the cores. Pages then time out as they load, but only in a
// run with no cached results, so it's easy to miss. slow/first_run.mjs makes such a run.
import assert from "node:assert/strict";
import { readdirSync, readFileSync } from "node:fs";
import { join } from "node:path";

const source = "site/src";

function hasTests(path) {
  if (path.endsWith(".tests")) return true;
  return path.endsWith(".stet") && /^(test|expect) /m.test(readFileSync(join(source, path), "utf8"));
}

const first = readdirSync(source, { recursive: true }).filter(hasTests).sort()[0];
assert.ok(
  first == "app.tests" || first == "app.stet",
  `${source}/${first} has tests, so it needs a name that sorts after app.tests`,
);
