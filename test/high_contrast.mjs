#!/usr/bin/env node
// Plays with forced colors on, in a dark theme and a light one, and judges by the pixels.
import assert from "node:assert/strict";
import { setTimeout as sleep } from "node:timers/promises";
import { withTab } from "./support/chromium.mjs";

// Runs in the page, on a picture of it. Contrast is WCAG's ratio, from 1 to 21.
async function readPicture(png) {
  const bytes = Uint8Array.from(atob(png), c => c.charCodeAt(0));
  const picture = await createImageBitmap(new Blob([bytes]));
  const canvas = new OffscreenCanvas(picture.width, picture.height).getContext("2d");
  canvas.drawImage(picture, 0, 0);

  const linear = c => (c <= 10 ? c / 255 / 12.92 : ((c / 255 + 0.055) / 1.055) ** 2.4);
  const pixels = box => [...canvas.getImageData(...box.map(side => Math.round(side * devicePixelRatio))).data];
  function contrastIn(...boxes) {
    const data = boxes.flatMap(pixels);
    let darkest = 1, lightest = 0;
    for (let i = 0; i < data.length; i += 4) {
      const light = 0.2126 * linear(data[i]) + 0.7152 * linear(data[i + 1]) + 0.0722 * linear(data[i + 2]);
      [darkest, lightest] = [Math.min(darkest, light), Math.max(lightest, light)];
    }
    return (lightest + 0.05) / (darkest + 0.05);
  }

  // A hollow star's middle looks like the corner of its box, give or take the shadow of the board.
  function star(svg) {
    const { x, y, width, height } = svg.getBoundingClientRect();
    if (contrastIn([x, y, width, height]) < 3) return "?";
    const filling = contrastIn([x + 1, y + 1, 0.5, 0.5], [x + width / 2, y + height / 2, 0.5, 0.5]);
    return filling >= 3 ? "★" : filling < 1.5 ? "☆" : "?";
  }

  function isReadable(text) {
    const range = new Range();
    range.selectNode(text);
    const { x, y, width, height } = range.getBoundingClientRect();
    return contrastIn([x, y, width, height]) >= 4.5;
  }

  function isOutlined(link) {
    const { x, y, height } = link.getBoundingClientRect();
    return contrastIn([x - 1, y + height / 2, 3, 1]) >= 3;
  }

  const all = selector => [...document.querySelectorAll(selector)];
  const stars = selector => all(`${selector} .stars`).map(row => [...row.querySelectorAll("svg")].map(star).join(""));
  const texts = all("nav, nav *").flatMap(element => [...element.childNodes])
    .filter(node => node instanceof Text && node.data.trim());
  return {
    award: stars(".award"),
    legs: stars(".legs"),
    trail: stars("ul:not(.legs)"),
    unreadable: texts.filter(text => !isReadable(text)).map(text => text.data),
    outlined: all("nav a").filter(isOutlined).map(link => link.innerText.split("\n")[0]),
  };
}

async function look(tab) {
  const { data } = await tab.send("Page.captureScreenshot");
  return tab.run(readPicture, data);
}

async function press(tab, key) {
  for (const type of ["keyDown", "keyUp"]) await tab.send("Input.dispatchKeyEvent", { type, key });
}

// Drags pegs, as in "A6,1 C1,8".
async function play(tab, moves) {
  for (const move of moves.split(" ")) {
    const [from, to] = await tab.run(move => {
      const label = document.querySelector(`[aria-label^="Peg ${move[0]},"]`).ariaLabel;
      const board = document.querySelector("#board").getBoundingClientRect();
      return [label, move].map(words => {
        const [column, row] = words.match(/\d+/g);
        return { x: board.x + (column * board.width) / 12, y: board.y + (row * board.width) / 12 };
      });
    }, move);
    for (const [type, at] of [["mousePressed", from], ["mouseMoved", to], ["mouseReleased", to]]) {
      await tab.send("Input.dispatchMouseEvent", { type, ...at, button: "left", clickCount: 1 });
    }
  }
}

const unplayed = count => Array(count).fill("☆☆☆");

async function winsShowTheirStars(tab) {
  await tab.visit("?site=1");
  await play(tab, "B7,2 B8,2 B9,2 B10,2");
  assert.deepEqual(await look(tab), {
    award: ["★☆☆"], legs: [], trail: ["★☆☆", ...unplayed(11)], unreadable: [], outlined: ["1"],
  });

  await tab.visit("?hike=7&leg=1");
  await press(tab, "h");
  await sleep(1000);
  await press(tab, "h");
  await play(tab, "A6,1 C1,8");
  assert.deepEqual(await look(tab), {
    award: ["★★☆"], legs: ["★★☆", ...unplayed(3)], trail: ["★☆☆", ...unplayed(11)],
    unreadable: [], outlined: ["Leg 1"],
  });
}

// Each number of stars, on the trail and on a hike, at the current campsite and away from it.
async function everyResultShowsItsStars(tab) {
  await tab.run(saved => void Object.assign(localStorage, saved), {
    logbook: JSON.stringify({ best: { "First Peg": 1, "Give and Take": 3, "Short Rope": 9 } }),
    hikes: JSON.stringify({
      legs: {
        "7-1": { best: 2, is_helped: false },
        "7-2": { best: 3, is_helped: true },
        "7-3": { best: 9, is_helped: false },
      },
    }),
  });

  const results = ["★★★", "★★☆", "★☆☆", "☆☆☆"];
  const map = { award: [], trail: [...results, ...unplayed(8)], unreadable: [] };
  for (const number of [1, 2, 3, 4]) {
    for (const [query, legs, name] of [["?site=", [], ""], ["?hike=7&leg=", results, "Leg "]]) {
      await tab.visit(query + number);
      const expected = { ...map, legs, outlined: [name + number] };
      assert.deepEqual(await look(tab), expected);

      // The pointer changes the colors of a link that it rests on.
      const { x, y } = await tab.run(() => document.querySelector("[aria-current]").getBoundingClientRect().toJSON());
      await tab.send("Input.dispatchMouseEvent", { type: "mouseMoved", x: x + 5, y: y + 5 });
      assert.deepEqual(await look(tab), expected);
      await tab.send("Input.dispatchMouseEvent", { type: "mouseMoved", x: 0, y: 0 });
    }
  }

  await tab.visit("?site=1");
  await play(tab, "B10,2");
  assert.deepEqual((await look(tab)).award, ["★★★"]);
}

for (const theme of ["dark", "light"]) {
  await withTab(async tab => {
    console.log(`In a ${theme} theme`);
    await tab.send("Emulation.setDeviceMetricsOverride", { width: 900, height: 1000, deviceScaleFactor: 3, mobile: false });
    await tab.send("Emulation.setEmulatedMedia", {
      features: [
        { name: "forced-colors", value: "active" },
        { name: "prefers-color-scheme", value: theme },
        { name: "prefers-reduced-motion", value: "reduce" },
      ],
    });
    await winsShowTheirStars(tab);
    await everyResultShowsItsStars(tab);
  });
}
