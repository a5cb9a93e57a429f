"""Measures what's really drawn, from screenshots. Whatever's measured has to be in the window."""
import base64

READ_PIXELS = """async (png, selector) => {
  const image = Object.assign(new Image(), { src: `data:image/png;base64,${png}` });
  await image.decode();
  const canvas = new OffscreenCanvas(image.width, image.height)
    .getContext("2d", { willReadFrequently: true });
  canvas.drawImage(image, 0, 0);
  return [...document.querySelectorAll(selector)].map(element => {
    const { x, y, width, height } = element.getBoundingClientRect();
    const box = [x, y, width, height].map(it => Math.round(it * devicePixelRatio));
    const bytes = Array.from(canvas.getImageData(...box).data, it => String.fromCharCode(it));
    return [element.outerHTML, box[2], btoa(bytes.join(""))];
  });
}"""

SET_HIDDEN = """(selector, hidden) => {
  for (const it of document.querySelectorAll(selector)) it.style.visibility = hidden ? "hidden" : "";
}"""


class Picture:
    """The pixels of one element's box."""

    def __init__(self, markup, width, encoded):
        data = base64.b64decode(encoded)
        self.markup, self.width = markup, width
        self.pixels = list(zip(data[0::4], data[1::4], data[2::4]))

    def at(self, across, down):
        """The color at these fractions of its width and height."""
        height = len(self.pixels) // self.width
        return self.pixels[int(down * height) * self.width + int(across * self.width)]

    def contrast_with(self, other):
        """The greatest contrast between a pixel and the same one of another picture."""
        return max(contrast(*pair) for pair in set(zip(self.pixels, other.pixels)))


def pictures(tab, selector):
    png = tab.send("Page.captureScreenshot", optimizeForSpeed=True)["data"]
    found = tab.run(READ_PIXELS, png, selector)
    assert found, f"Nothing matches {selector}"
    return [Picture(*it) for it in found]


def faint(tab, selector, least_contrast):
    """The matches that don't stand out by this much from what's behind them."""
    shown = pictures(tab, selector)
    tab.run(SET_HIDDEN, selector, True)
    behind = pictures(tab, selector)
    tab.run(SET_HIDDEN, selector, False)
    return [it.markup for it, other in zip(shown, behind) if it.contrast_with(other) < least_contrast]


def contrast(first, second):
    """WCAG's ratio, which is 1 for the same color, and 21 for black and white."""
    darker, lighter = sorted([luminance(first), luminance(second)])
    return (lighter + 0.05) / (darker + 0.05)


def luminance(color):
    linear = [it / 3294 if it <= 10 else ((it / 255 + 0.055) / 1.055) ** 2.4 for it in color]
    return 0.2126 * linear[0] + 0.7152 * linear[1] + 0.0722 * linear[2]
