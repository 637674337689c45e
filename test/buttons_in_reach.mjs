#!/usr/bin/env node
// On every screen, from 320 wide and with font sizes up to 24, each control can be scrolled to, seen
// whole and touched, and so can an ending's words.
import { withPhone } from "./lib/phone.mjs";

const sizes = [
  [320, 568], [360, 740], [568, 320], [600, 800], [740, 360], [900, 700], [960, 900], [1280, 800],
];

// Left alone, these win.
const fourRoutines = [
  ["Shoe", 14, "rescue_rolls bakery", "walk first_landing", "swap_roll first_landing",
    "walk bedroom", "return_shoe bedroom"],
  ["Door", 24, "shut_roof_door roof"],
  ["Ladder", 28, "take_ladder lobby", "walk bedroom", "wait bedroom", "wait bedroom",
    "walk kitchen", "stand_ladder kitchen", "put_clock_back kitchen"],
  ["Parcel", 37, "sign_for_parcel lobby"],
].map(([name, start, ...steps], row) => ({
  id: row + 1,
  name,
  start,
  steps: steps.map((it) => it.split(" ")).map(([deed, place]) => ({ deed, place })),
}));

const saveWith = (routines) => JSON.stringify({
  knowledge: { clues: ["boiler_kick", "shoe_under_dog"], tuesdays_lived: 120 },
  playbook: { routines, next_id: 5 },
});
const game = saveWith(fourRoutines);
const doomed = saveWith([{ ...fourRoutines[1], name: "W".repeat(40), start: 10 }]);

// Each is a save, and then the screens that are reached from it in turn, with their clicks.
const sessions = [
  [null, ["the welcome"], ["a new game", "Wake up"], ["the help", "Help"],
    ["the question", "Start afresh…"], ["a loss", "Cancel", "Back to Tuesday", "Skip to 8:40"]],
  ["damaged", ["a notice", "Wake up"]],
  [game, ["the notebook", "Notebook · 2 of 17"], ["a win", "Skip to 8:40"],
    ["saving", "Save a routine"],
    ["the performance", "Cancel", "Take a bow"], ["its ending", "Skip to the toast"]],
  [game, ["the editor", "Edit Shoe", "Trim all after"], ["an offer to undo", "Close"],
    ["four notices", ...fourRoutines.map(({ name }) => `Forget ${name}`)]],
  [doomed, ["a routine's turn"], ["a stop", "Carry on"], ["a loss with a stop", "Skip to 8:40"],
    ["a long name's editor", "Edit"], ["a long name forgotten", "Close", `Forget ${"W".repeat(40)}`]],
];

// This runs in the page, and returns what's wrong there.
function faults() {
  const fits = (inner, outer) =>
    inner.left >= outer.left - 1 && inner.right <= outer.right + 1 &&
    inner.top >= outer.top - 1 && inner.bottom <= outer.bottom + 1;

  // A script can scroll a box that hides its overflow, but a finger can't.
  function isCutOff(element) {
    for (let box = element.parentElement; box !== document.body; box = box.parentElement) {
      const style = getComputedStyle(box);
      if (style.position === "fixed" || style.overflowY === "auto") return false;
      if (style.overflowY === "visible") continue;
      box.scrollTo(0, 0);
      if (!fits(element.getBoundingClientRect(), box.getBoundingClientRect())) return true;
    }
    return false;
  }

  function canBeTouched(element) {
    const { clientWidth, clientHeight } = document.documentElement;
    return ["center", "end"].some((where) => {
      element.scrollIntoView({ block: where, inline: where });
      const box = element.getBoundingClientRect();
      const seen = document.elementFromPoint(box.x + box.width / 2, box.y + box.height / 2);
      return element.contains(seen) && fits(box, new DOMRect(0, 0, clientWidth, clientHeight));
    });
  }

  // A notice is in the way only until it's dismissed.
  const front = [...document.querySelectorAll("dialog, .toast")].pop() ?? document.body;
  const shown = (selector) => [...front.querySelectorAll(selector)].filter((it) => it.checkVisibility());
  const name = (element) => `"${element.ariaLabel ?? element.textContent}"`;
  return [
    ...shown("button, input, summary, .ending :is(h2, p)").filter(isCutOff).map((it) => `${name(it)} is cut off`),
    ...shown("button, input:not([type=range]), summary").filter((it) => !canBeTouched(it))
      .map((it) => `${name(it)} can't be touched`),
    ...[document.documentElement, ...document.querySelectorAll("dialog")]
      .filter((it) => it.scrollWidth > it.clientWidth).map((it) => `${it.localName} scrolls sideways`),
  ];
}

await withPhone(async (phone) => {
  for (const [save, ...screens] of sessions) {
    await phone.open(save);
    for (const [screen, ...clicks] of screens) {
      for (const label of clicks) await phone.click(label);
      for (const fontSize of [16, 20, 24]) {
        for (const [width, height] of sizes) {
          await phone.resize(width, height, fontSize);
          const found = await phone.run(faults);
          if (found.length === 0) continue;
          console.log(`${screen}, ${width} by ${height}, font ${fontSize}: ${found.join(", ")}`);
          process.exitCode = 1;
        }
      }
    }
  }
});
