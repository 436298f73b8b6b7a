@import "stet/look";

/* The build works out the page's colors from this one. `stet doc PAGE-PARTS.look` has the other settings, and the classes. */
@palette { color: #2a5bd7 }

#chart { display: block; width: min(100%, 860px); aspect-ratio: 860 / 740; touch-action: none }
