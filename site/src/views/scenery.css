.skyline rect { fill: #2b2f52; }
.skyline rect.near { fill: #1e2442; }
.earth { fill: #0c1120; }
.crane path { fill: none; stroke: #f3ead6; stroke-width: 1.2; stroke-linejoin: round; }
.crane rect { fill: #f3ead6; }
