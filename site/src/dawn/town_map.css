.town-map {
  --trees: #c3d1d8;
  --water: #b4d0ea;
  --road: #c5c0c4;
  --lettering: #5d6577;
  --road-name-size: 15px;

  display: block;
  width: 100%;
  background: linear-gradient(100deg, #e6ecf6, #fbeee6);
}

text { fill: var(--lettering); paint-order: stroke; stroke: #f5f3f4; stroke-linejoin: round; stroke-width: 5; text-anchor: middle }
.area-name { fill: #1f2637; font: 700 22px var(--serif) }
.shelter-name { font-size: 15px }
.clearing { fill: white }

.building path { fill: #aab4c6 }
.building rect { fill: #7c88a0 }
.building.heated path { fill: #5b4636 }
.building.heated rect { fill: #ffd257 }

.resident { fill: var(--tone); stroke: white; transition: translate 0.25s linear, fill 0.25s }
.resident, .building { cursor: pointer }

.footsteps, .followed { fill: none; stroke: #1f2637; stroke-linejoin: round; stroke-width: 2.5; pointer-events: none }
.footsteps { stroke-opacity: 0.45 }
.turn { fill: none; stroke: #1f2637; stroke-linecap: round; stroke-linejoin: round; stroke-width: 2; pointer-events: none }
.turn circle { fill: white }
