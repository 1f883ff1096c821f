@import "stet/look";

/* The tool itself is gray, so that it doesn't sway how the themes look. */
@palette { color: #404040; gray: neutral; buttons: ink }

:root { --font-size: 14px; --mono: ui-monospace, "SF Mono", Menlo, Consolas, "Liberation Mono", monospace }
