svg { display: block; width: 100%; max-height: 4.6rem; stroke-linejoin: round; stroke-linecap: round }

.shadow { fill: #0002 }
.china { fill: #fbf8f0; stroke: #24467a; stroke-width: 1.3 }
.glaze { fill: none; stroke: #24467a; stroke-width: 2 }
.tulip { fill: #b23a1e }
.brass { fill: #cfa94e; stroke: #80621c }
.pool { fill: var(--soot) }

.reed { fill: #96552a; stroke: #4d2810 }
.borrowed .reed { fill: #d0a85a; stroke: #7c5c1e }
.pith { fill: #f0dcae }
.grain { fill: none; stroke: #3a1e0a99 }

.leaf { fill: #ecd7a6; stroke: #a98a4a }
.borrowed .leaf { fill: #cfdcc4; stroke: #6f8a66 }
.sheen { fill: #fff6 }
.ruling { fill: none; stroke: #0003 }
