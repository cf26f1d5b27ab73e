@import "stet/look";

@palette { color: #e9b13c }

html, body { height: 100%; overflow: hidden; background: #141a30; }
main { position: fixed; inset: 0; }
canvas { position: absolute; inset: 0; width: 100%; height: 100%; }
