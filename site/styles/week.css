.week-header { align-items: center }
.weeks { display: flex; gap: 0.25rem }
.all-ready, .later { display: flex; align-items: center; gap: 0.5rem; font-weight: 500 }
.all-ready {
  padding: 0.75rem 1rem;
  border-radius: var(--radius);
  background: color-mix(in oklab, var(--success) 12%, var(--background));
}
.all-ready svg { flex: none; color: var(--success) }
.later { color: var(--destructive) }
.shortfalls {
  padding: 1rem 1.25rem 0.25rem;
  border: 1px solid color-mix(in oklab, var(--destructive) 35%, var(--background));
  border-radius: var(--radius);
  background: color-mix(in oklab, var(--destructive) 6%, var(--background));
}
.shortfalls h2 { display: flex; align-items: center; gap: 0.5rem; margin: 0 0 0.6rem; font-size: 1.1rem; color: var(--destructive) }
.shortfalls > ul, .reasons { margin: 0; padding: 0; list-style: none }
.shortfalls > ul > li {
  display: flex;
  flex-wrap: wrap;
  align-items: center;
  gap: 0.4rem 1.5rem;
  margin: 0;
  padding-block: 0.7rem;
  border-top: 1px solid color-mix(in oklab, var(--destructive) 18%, var(--background));
}
.shortfalls > ul > li > div { display: grid; flex: 0 1 22rem }
.shortfalls .reasons { flex: 1 1 20rem }
.reasons li { margin: 0 }

.board { display: grid; gap: 0.75rem }
.day { display: grid; gap: 0.75rem; min-width: 0; padding: 0.6rem; border-radius: calc(var(--radius) + 4px); background: var(--muted) }
.day.today { background: color-mix(in oklab, var(--bus-yellow) 20%, var(--background)) }
.day > h2 { display: flex; flex-wrap: wrap; align-items: baseline; justify-content: space-between; margin: 0.2rem 0.3rem 0; font-size: 1.05rem }
.day > h2 small { font-size: 0.85rem; font-weight: 500; color: var(--muted-foreground) }
.run { display: flex; flex-direction: column; gap: 0.4rem; min-width: 0 }
.run h3 { display: flex; align-items: center; gap: 0.35rem; margin: 0 0.3rem; font-size: 0.8rem; font-weight: 600; color: var(--muted-foreground) }
.no-ride { margin: 0 0.3rem; font-size: 0.8rem; color: var(--muted-foreground) }
@media (min-width: 60rem) {
  .board { grid-auto-flow: column; grid-auto-columns: minmax(0, 1fr); grid-template-rows: repeat(var(--rows, 3), auto) }
  .board:has(.handovers) { --rows: 4 }
  .day { grid-row: 1 / -1; grid-template-rows: subgrid }
  .run { min-height: 6rem }
}

.ride-card, .handover-card {
  display: grid;
  gap: 0.2rem;
  padding: 0.6rem 0.7rem;
  border: 1px solid var(--border);
  border-radius: var(--radius);
  background: var(--card);
  color: inherit;
  text-decoration: none;
}
.ride-card:hover { border-color: var(--primary) }
:is(.ride-card, .handover-card).short:not(.ended) { border-color: var(--destructive); box-shadow: 0 0 0 1px var(--destructive) }
:is(.ride-card, .handover-card).ended { background: none; color: var(--muted-foreground) }
:is(.ride-card, .handover-card) .top { display: flex; flex-wrap: wrap; align-items: center; justify-content: space-between }
:is(.ride-card, .handover-card) .driver { display: flex; align-items: center; gap: 0.35rem; font-size: 0.9rem; color: var(--muted-foreground) }
:is(.ride-card, .handover-card) .driver.me { font-weight: 700; color: var(--primary-text) }
.ride-card ul { display: grid; gap: 0.2rem; margin: 0.2rem 0 0; padding: 0.4rem 0 0; border-top: 1px solid var(--border); list-style: none }
.ride-card li { display: flex; align-items: center; gap: 0.35rem; min-width: 0; margin: 0 }
.ride-card li small { flex: 1; overflow: hidden; text-align: end; text-overflow: ellipsis; white-space: nowrap }
.ride-card li small:not(.danger) { color: var(--muted-foreground) }
.ride-card .warnings { padding: 0.35rem 0.5rem; border: 0; font-size: 0.85rem }
.handover-card .seat-tag { font-weight: 400 }
.handover-card small:not(.danger) { color: var(--muted-foreground) }

.offer {
  display: flex;
  align-items: center;
  justify-content: center;
  gap: 0.3rem;
  min-height: 2.25rem;
  border: 1px dashed color-mix(in oklab, var(--muted-foreground) 50%, transparent);
  border-radius: var(--radius);
  font-size: 0.9rem;
  color: var(--muted-foreground);
  text-decoration: none;
}
.offer:hover { border-color: var(--primary); color: var(--primary-text) }

.first-steps h2 { margin: 0 }
.first-steps ol { display: grid; gap: 0.5rem; margin: 0; padding: 0; list-style: none }
.first-steps li { display: flex; align-items: center; gap: 0.6rem; margin: 0; color: var(--muted-foreground) }
.first-steps .done svg { color: var(--success) }
