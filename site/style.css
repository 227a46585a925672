@import "stet/look";

@palette { color: #ffd84d }

canvas { position: absolute; inset: 0; width: 100%; height: 100% }
#air { position: relative }
