@import "stet/look";

/* The tool itself is gray, so that it doesn't sway how the themes look. */
@palette { color: #404040; gray: neutral; buttons: ink }

:root { --font-size: 14px; --mono: ui-monospace, "SF Mono", Menlo, Consolas, "Liberation Mono", monospace }

/* A device's high contrast mustn't replace the colors that are there to be judged or chosen. */
[style*="background-color"], [type=range] { forced-color-adjust: none }

.chip-of-color {
  display: inline-block;
  flex: none;
  width: 1.25em;
  height: 1.25em;
  border-radius: 0.3em;
  box-shadow: inset 0 0 0 1px #8885;
}
