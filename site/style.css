@import "stet/look";

@palette { color: #6fae22 }

main { position: fixed; inset: 0; overflow: hidden; background: #1d1733; }
canvas { position: absolute; inset: 0; width: 100%; height: 100%; touch-action: none; }
