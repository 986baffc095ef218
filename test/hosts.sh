#!/bin/sh
# Builds the package for JavaScript, and gives it events as a browser would.
set -e

stet build --lib js wheelstream.stet -o dist/js
node --input-type=module <<'JS'
import assert from "node:assert/strict";
import { Interpreter, interpret } from "./dist/js/index.js";

const events = [2, 8, 19, 37, 58];
for (let y = 64; y > 0.5; y *= 0.95) events.push(y);
const gestures = interpret(events.map((y, n) => ({ time: 812.30000001 + n * 16.66667, x: 0, y })), { mode: "paging" });
assert.deepEqual(gestures.map(g => [g.source, g.direction, g.steps]), [["smooth", "down", 1]]);

const wheel = new Interpreter();
const steps = [0, 1, 2, 3].map(n => wheel.push({ time: n * 50, y: -3, unit: "lines" }).steps);
assert.deepEqual(steps, [-1, -1, -1, -1]);
assert.equal(wheel.notchSize(), 120);
assert.throws(() => wheel.push({ time: 500, y: NaN }), { tag: "not_finite" });

const hinted = new Interpreter({ mode: "paging" });
const half = { tag: "wheel", value: 60 };
const mixed = [["touchpad", 20], ["touchpad", 50], ["momentum", 45], [half, 60], ["momentum", 44], [half, 60], [null, 5]];
assert.deepEqual(mixed.map(([hint, y], n) => hinted.push({ time: n * 16, y, hint }).steps), [0, 1, 0, 0, 0, 1, 0]);
assert.throws(() => hinted.push({ time: 500, y: 1, hint: { tag: "wheel", value: 120001 } }), { tag: "bad_count" });
assert.throws(() => hinted.push({ time: 500, y: 1, hint: { tag: "wheel", value: 1.5 } }));

const zoomed = new Interpreter();
const scrolled = (amounts, start) => amounts.map((y, n) => zoomed.push({ time: start + n * 16, y }).steps);
assert.deepEqual(scrolled([10, 20, 30], 0), [0, 0, 1]);
assert.throws(() => zoomed.changeSettings("paging", 0), { tag: "step_size" });
zoomed.changeSettings("scrolling", 10);
assert.deepEqual(scrolled([35, 41, 46], 48), [3, 4, 5]);

// The longest gesture, in the smallest steps and then the largest.
const longest = new Interpreter();
assert.equal(longest.push({ time: 0, y: 1, hint: "touchpad" }).steps, 0);
longest.changeSettings("scrolling", 1e-6);
assert.equal(longest.push({ time: 1, y: 8.9e9, hint: "touchpad" }).steps, 8.9e15);
longest.changeSettings("paging", 9e9);
assert.equal(longest.push({ time: 2, y: 9e7, hint: "touchpad" }).steps, 0);

// The largest amounts, bending across the diagonal in a stall.
const bent = [{ time: 0, x: 2e9, y: 2.1e9 }, { time: 300, x: 6.8e9, y: 6.7e9 }];
assert.deepEqual(interpret(bent, { mode: "paging" }).map(g => [g.direction, g.distance, g.steps]), [["down", 8.8e9, 1]]);

// The largest count, on the smallest amount, through a long recording.
const spin = Array.from({ length: 200000 }, (_, time) => ({ time, y: 1e-6, hint: { tag: "wheel", value: 120000 } }));
assert.deepEqual(interpret(spin).map(g => [g.source, g.distance, g.steps]), [["wheel", 0.2, 200000000]]);
JS
