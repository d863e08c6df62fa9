@import "stet/look";

/* The build works out the page's colors from this one. `stet doc PAGE-PARTS.look` has the other settings, and the classes. */
@palette { color: #2a5bd7 }

svg { stroke-linecap: round; stroke-linejoin: round }
.thumbnail { display: inline; width: 8rem }
