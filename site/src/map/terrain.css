path { fill: none; stroke-linecap: round }
.trees { fill: var(--trees) }
.river { stroke: var(--water); stroke-width: 30 }
.lake { fill: var(--water) }
.dam { stroke: var(--lettering); stroke-width: 7 }
.road { stroke: var(--road); stroke-width: 9 }
.mast { stroke: var(--lettering); stroke-width: 3 }
text { fill: var(--lettering); font: 700 22px var(--mono); text-anchor: middle }
.road-name { font: italic var(--road-name-size) var(--serif) }
.barrier circle { fill: #d63a2b }
.barrier path { stroke: white; stroke-width: 3.5 }
