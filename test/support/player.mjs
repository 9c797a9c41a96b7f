// What a player does, for the scripts. A click is a selector and the text that its match shows.

// The hours that spell these words on day 1's dial.
const spellings = { ATE: [8, 9, 10], FIN: [13, 14, 15], SING: [12, 14, 15, 16] };

// The clicks that touch a word's hours, and then press Try or Give.
export const spell = (word, button) => [
  ...spellings[word].map((hour) => [".numeral", `${hour}`]),
  [".speller button", button],
];

export async function play(tab, clicks) {
  for (const [selector, text] of clicks) await tab.click(selector, text);
}
