#!/usr/bin/env node
// The welcome and the help open at their top, at any size and font size.
import { withPhone } from "./lib/phone.mjs";

const sizes = [[320, 568], [375, 553], [360, 740], [568, 320], [740, 360], [1280, 500]];

function isAtTop() {
  const dialog = document.querySelector("dialog");
  const heading = dialog.querySelector("h2").getBoundingClientRect();
  const seen = document.elementFromPoint(heading.x + 5, heading.y + 5);
  return dialog.scrollTop === 0 && seen?.tagName === "H2";
}

await withPhone(async (phone) => {
  for (const fontSize of [16, 24]) {
    for (const [width, height] of sizes) {
      await phone.resize(width, height, fontSize);
      await phone.open(null);
      for (const [name, clicks] of [["welcome", []], ["help", ["Wake up", "Help"]]]) {
        for (const label of clicks) await phone.click(label);
        if (await phone.run(isAtTop)) continue;
        console.log(`${width} by ${height}, font ${fontSize}: the ${name} opens without its heading`);
        process.exitCode = 1;
      }
    }
  }
});
