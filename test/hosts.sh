#!/bin/sh
# Builds the package for JavaScript, and gives it events as a browser would.
set -e

stet build --lib js wheelstream.stet -o dist/js
node --input-type=module <<'JS'
import assert from "node:assert/strict";
import { Interpreter, interpret } from "./dist/js/index.js";

const events = [2, 8, 19, 37, 58];
for (let y = 64; y > 0.5; y *= 0.95) events.push(y);
const gestures = interpret(events.map((y, n) => ({ time: 812.30000001 + n * 16.66667, x: 0, y })), { mode: "paging" });
assert.deepEqual(gestures.map(g => [g.source, g.direction, g.steps]), [["smooth", "down", 1]]);

const wheel = new Interpreter();
const steps = [0, 1, 2, 3].map(n => wheel.push({ time: n * 50, y: -3, unit: "lines" }).steps);
assert.deepEqual(steps, [-1, -1, -1, -1]);
assert.equal(wheel.notchSize(), 120);
assert.throws(() => wheel.push({ time: 500, y: NaN }), { tag: "not_finite" });
JS
