@import "stet/look";

@palette { color: #ffd84d }

main { background: #171535 }
#fern { display: block; width: 100%; height: 90dvh }
