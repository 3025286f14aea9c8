.back { display: inline-flex; align-items: center; gap: 0.35rem; justify-self: start; text-decoration: none }
.back + * + h1, .back + h1 { margin-top: 0.75rem }

.copy-week .notice { margin-top: 0.75rem }

.sheets { display: grid; grid-template-columns: repeat(auto-fill, minmax(min(21rem, 100%), 1fr)); gap: 1rem }
.sheet { display: flex; flex-direction: column; gap: 1rem; break-inside: avoid }
.sheet > * { margin: 0 }
.sheet > header { display: flex; flex-wrap: nowrap; align-items: start; justify-content: space-between; gap: 0.5rem }
.sheet > header :is(h2, p) { margin: 0 }
.sheet > footer { margin-top: auto }
.sheet > .cancel-handover { align-self: end; margin-top: auto }
.sheet > dialog { margin: auto }
.move-buttons { --gap: 0.5rem }

.notice { --tone: var(--warning); padding: 0.7rem 0.9rem; border-radius: var(--radius); background: color-mix(in oklab, var(--tone) 10%, var(--card)) }
.notice.short { --tone: var(--destructive) }
.notice.ready { --tone: var(--success) }
.notice .reasons { display: grid; gap: 0.3rem }
.warnings { display: grid; gap: 0.3rem; list-style: none }
.warnings li { display: flex; align-items: center; gap: 0.4rem; margin: 0 }
.warnings svg { flex: none; color: var(--warning) }

/* The stops hang on a line, like a bus route. */
.stops { padding: 0; list-style: none }
.stops > li { position: relative; display: grid; gap: 0.25rem; margin: 0; padding: 0 0 1rem 2.75rem }
.stops > li:last-child { padding-bottom: 0 }
.stops > li:not(:last-child)::before {
  content: "";
  position: absolute;
  inset: 2rem auto 0 calc(1rem - 1.5px);
  border-left: 3px solid var(--bus-yellow);
}
.stops .marker {
  position: absolute;
  top: 0;
  left: 0;
  display: grid;
  place-items: center;
  width: 2rem;
  height: 2rem;
  border-radius: 50%;
  background: var(--bus-yellow);
  color: #2b2200;
}
.stops .in-the-car .marker { background: var(--muted); color: var(--foreground) }
.stops h3 { display: flex; flex-wrap: wrap; align-items: center; gap: 0 0.5rem; min-height: 2rem; margin: 0; font-size: 1rem }
.stops h3 small { font-weight: 400; color: var(--muted-foreground) }
.stops p { margin: 0 }
.stops p:not(.task, .danger) { color: var(--muted-foreground) }
.stops .task { display: flex; flex-wrap: wrap; align-items: center; gap: 0 0.4rem }
.stops .placed { font-size: 0.9rem }

@media print {
  .sheet > footer, .week-header > :not(hgroup), .driven, .back, .copy-week, .move-buttons, .cancel-handover { display: none }
  .sheets { grid-template-columns: 1fr 1fr }
}
