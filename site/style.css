@import "stet/look";

@palette { color: #ffc857 }

.cockpit { height: 100dvh }
canvas { display: block; width: 100%; height: 100% }
