// What the screen really shows, whatever the style sheets meant it to.

// Takes a picture, and gives the brightness of each pixel within each box.
export async function brightnessIn(tab, boxes) {
  await tab.run(() => document.getAnimations().forEach((it) => it.finish()));
  const { data } = await tab.send("Page.captureScreenshot", { optimizeForSpeed: true });
  return tab.run(async (png, boxes) => {
    const picture = await createImageBitmap(new Blob([Uint8Array.fromBase64(png)]));
    const pen = new OffscreenCanvas(picture.width, picture.height).getContext("2d", { willReadFrequently: true });
    pen.drawImage(picture, 0, 0);

    // This is WCAG's relative luminance.
    const linear = (part) => (part <= 10 ? part / 3294.6 : ((part / 255 + 0.055) / 1.055) ** 2.4);
    return boxes.map(({ x, y, width, height }) => {
      const { data } = pen.getImageData(...[x, y, width, height].map((side) => side * devicePixelRatio));
      return Array.from({ length: data.length / 4 }, (_, i) =>
        Math.round(2126 * linear(data[4 * i]) + 7152 * linear(data[4 * i + 1]) + 722 * linear(data[4 * i + 2])));
    });
  }, data, boxes);
}

// From 1, for the same brightness, to 21 for black and white.
export const contrast = (a, b) => (Math.max(a, b) + 500) / (Math.min(a, b) + 500);

// Each line of text that's directly in a match of the selector,
// and how well its ink stands out from its paper.
export async function legibility(tab, selector) {
  const lines = await tab.run((selector) => {
    const lines = [];
    const texts = document.createTreeWalker(document.body, NodeFilter.SHOW_TEXT);
    for (let node; (node = texts.nextNode()); ) {
      if (!node.data.trim() || !node.parentElement.matches(selector)) continue;
      const range = new Range();
      range.selectNode(node);
      for (const box of range.getClientRects()) lines.push({ text: node.data.trim(), ...box.toJSON() });
    }
    return lines.filter((line) => line.width > 0);
  }, selector);

  return (await brightnessIn(tab, lines)).map((pixels, i) => {
    const sorted = pixels.toSorted((a, b) => a - b);
    const paper = sorted[sorted.length >> 1];
    return { text: lines[i].text, contrast: Math.max(contrast(paper, sorted[0]), contrast(paper, sorted.at(-1))) };
  });
}
