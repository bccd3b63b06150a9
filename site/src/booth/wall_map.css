.wall-map {
  --trees: #1e2839;
  --water: #1d3556;
  --road: #3c4860;
  --lettering: #9aa7bf;
  --road-name-size: 26px;

  display: grid;
  grid-template-rows: auto 1fr auto;
  align-items: center;
  padding: 10px 12px;
}

svg { width: 100% }
text { text-anchor: middle }
.open { fill: none; stroke: var(--green); stroke-width: 9 }
.spotlight { fill: none; stroke: var(--amber); stroke-opacity: 0.55; stroke-width: 24 }

.room { --tone: #1f7a53 }
.shut { --tone: #bf2f22 }
.topic { --tone: var(--amber) }

.pin circle { fill: var(--tone, #2a3449); transition: fill 0.5s }
.pin.caller circle { stroke: white; stroke-width: 7 }
.beds { fill: white; font-size: 29px; font-weight: 700 }
.area, .shelter { paint-order: stroke; stroke: var(--panel); stroke-linejoin: round; stroke-width: 9 }
.area { fill: #e6ecf7; font-size: 30px; font-weight: 700 }
.shelter { fill: #b4c0d6; font-size: 28px }

.key { display: flex; flex-wrap: wrap; gap: 2px 14px; color: var(--dim); font-size: 0.8rem }
.key .caller::before { box-shadow: inset 0 0 0 2px white }
