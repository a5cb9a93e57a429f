"""Finds the words of a page that can't be read, from where the browser has laid them out."""
from itertools import takewhile

# Gives each word's box, and the box that its ancestors cut it down to.
FIND_WORDS = r"""selector => {
  const words = [];
  for (const [part, root] of document.querySelectorAll(selector).entries()) {
    const nodes = document.createTreeWalker(root, NodeFilter.SHOW_TEXT);
    for (let node; (node = nodes.nextNode()); ) {
      if (node.parentElement.closest(".sr-only") || !node.parentElement.checkVisibility()) continue;

      let [start, end] = [0, document.documentElement.clientWidth];
      for (let it = node.parentElement; it; it = it.parentElement) {
        if (!["hidden", "clip"].includes(getComputedStyle(it).overflowX)) continue;
        const { left, right } = it.getBoundingClientRect();
        [start, end] = [Math.max(start, left + it.clientLeft), Math.min(end, right - it.clientLeft)];
      }

      for (const { 0: text, index } of node.data.matchAll(/[^\s-]+/g)) {
        const range = new Range();
        range.setStart(node, index);
        range.setEnd(node, index + text.length);
        const { left, right, top, bottom } = range.getBoundingClientRect();
        const lines = new Set([...range.getClientRects()].map(it => it.top)).size;
        words.push({ text, part, left, right, top, bottom, lines, start, end });
      }
    }
  }
  return words;
}"""


def words_in(tab, selector):
    words = tab.run(FIND_WORDS, selector)
    assert words, f"There are no words in {selector}"
    return words


def cut_short(words):
    """The words that are cut off at either side, or broken over two lines."""
    return [
        word["text"]
        for word in words
        if word["left"] < word["start"] - 0.5 or word["right"] > word["end"] + 0.5 or word["lines"] > 1
    ]


def crowded(words, gap):
    """The pairs of words that overlap, or that are in two matches and nearer than `gap`."""
    words = sorted(words, key=lambda word: word["top"])
    return [
        (first["text"], second["text"])
        for position, first in enumerate(words)
        for second in takewhile(lambda word: share_a_line(first, word), words[position + 1 :])
        if space_between(first, second) < (-0.5 if first["part"] == second["part"] else gap)
    ]


def share_a_line(upper, lower):
    # A word's box is taller than its letters, so those of two lines may overlap a little.
    return upper["bottom"] - lower["top"] > (upper["bottom"] - upper["top"]) / 3


def space_between(first, second):
    return max(first["left"] - second["right"], second["left"] - first["right"])
