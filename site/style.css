@import "stet/look";

/* Vermilion is the color that a master corrects an exercise in. */
@palette { color: #b23a1e; gray: warm }

:root {
  /* Ink and paper keep their colors in the dark, so that a stroke still looks like the real one. */
  --sheet: #f3e6c8;
  --soot: #17120e;
}
