.legend { --gap: 0.25rem }
.seat-map { overflow-x: auto }
.map-grid {
  display: grid;
  grid-template-columns: min(10rem, 34vw) repeat(var(--rides), minmax(4.25rem, 1fr));
  grid-template-rows: auto repeat(var(--lanes), 3rem);
  min-width: min-content;
}
.lane { grid-column: 1 / -1; border-top: 1px solid var(--border) }
.lane.car-lane { background: color-mix(in oklab, var(--muted) 70%, var(--card)) }
.lane-name {
  position: sticky;
  left: 0;
  z-index: 3;
  display: flex;
  grid-column: 1;
  align-items: center;
  gap: 0.5rem;
  padding-inline: 0.25rem 0.5rem;
  border-top: 1px solid var(--border);
  background: var(--card);
  font-size: 0.9rem;
  line-height: 1.15;
  overflow: hidden;
}
.lane-name svg { flex: none; color: var(--muted-foreground) }
.ride-column { display: grid; grid-row: 1 / -1; grid-template-rows: 1.4rem 1.6rem; text-align: center; min-height: 3rem }
.ride-column.starts-day { border-left: 1px solid var(--border) }
.ride-column small { overflow: hidden; padding-inline: 0.2rem; color: var(--muted-foreground); text-overflow: ellipsis; white-space: nowrap }
.map-grid::before { content: ""; grid-area: 1 / 1; position: sticky; left: 0; z-index: 3; height: 3rem; background: var(--card) }
.ride-stop {
  z-index: 1;
  display: grid;
  place-items: center;
  place-self: center;
  width: 1.7rem;
  height: 2.4rem;
  border: 2px solid var(--foreground);
  border-radius: 0.85rem;
  background: var(--card);
}
.ride-stop:hover { background: var(--bus-yellow) }
.ride-stop.short { z-index: 2; border-color: var(--destructive); background: var(--destructive); color: var(--card) }
.map-mark {
  z-index: 2;
  display: grid;
  place-items: center;
  place-self: center;
  width: 1.7rem;
  height: 1.7rem;
  border: 2px solid var(--foreground);
  border-radius: 0.4rem;
  background: var(--card);
}
.map-mark.short { border-color: var(--destructive); background: var(--destructive); color: var(--card) }
.lines { z-index: 1; grid-area: 2 / 2 / -1 / -1; width: 100%; height: 100%; contain: size; pointer-events: none }
.lines path { fill: none; stroke: var(--seat); stroke-width: 4; stroke-linecap: round; vector-effect: non-scaling-stroke; transition: opacity 0.15s }
.lines path.faded { opacity: 0.12 }

.journey > header { display: flex; flex-wrap: nowrap; align-items: center; gap: 0.75rem; margin: 0 0 0.5rem }
.journey > header > div { flex: 1; min-width: 0 }
.journey > header h2 { margin: 0; font-size: 1.05rem }
.journey > header small { color: var(--muted-foreground) }
.journey > header .seat-icon { width: 2.4rem; height: 2.4rem; border-radius: 0.7rem }
.journey > header .seat-icon svg { width: 1.4rem; height: 1.4rem }
.journey .list { margin: 0 }
.journey .list small { white-space: normal }
.journey .list small.danger { color: var(--destructive) }
.journey .cancel-handover { display: flex; margin-top: 0.25rem; background: var(--muted) }
.journey .move-buttons { margin-top: 0.75rem }
.journey .list > li { flex-wrap: nowrap; min-height: 0; padding-block: 0.4rem }
.journey li > :is(a, .leg-day) { display: flex; flex: 0 0 3.75rem; align-items: center; gap: 0.35rem; font-weight: 600; text-decoration: none }

.swatches { display: flex; flex-flow: row wrap; gap: 0.1rem }
.swatches label { position: relative; display: flex; margin: 0; padding: 2px; border: 2px solid transparent; border-radius: 0.8rem; cursor: pointer }
.swatches label:has(:checked) { border-color: var(--foreground) }
.swatches label:has(:focus-visible) { outline: 2px solid var(--ring); outline-offset: 1px }
.swatches .seat-icon { width: 2rem; height: 2rem; border-radius: 0.55rem }
