.editor { display: grid; gap: 1rem; align-items: start; max-width: none }
.editor h2 { margin: 0 }
@media (min-width: 56rem) {
  .editor { grid-template-columns: minmax(0, 1fr) 25rem }
  .editor > aside { position: sticky; top: 4.5rem }
  .editor > :nth-child(n + 3) { grid-column: 1 / -1 }
}

.when { display: grid; grid-template-columns: repeat(2, minmax(0, 1fr)); gap: 0.9rem 1rem }
.when > fieldset { grid-column: 1 / -1 }

.chips { display: flex; flex-flow: row wrap; gap: 0.5rem; margin: 0; padding: 0; border: 0 }
.chips label {
  display: inline-flex;
  align-items: center;
  gap: 0.45rem;
  min-height: 2.4rem;
  padding-inline: 0.8rem 1rem;
  border: 1px solid var(--border);
  border-radius: 2rem;
  cursor: pointer;
}
.chips label:has(:checked) { border-color: var(--primary); background: color-mix(in oklab, var(--primary) 10%, var(--card)) }
.chips label:has(:disabled) { color: var(--muted-foreground); cursor: default }
.chips label > :is(input, small) { margin: 0 }

.riders label { display: flex; flex: 1; flex-wrap: wrap; align-items: center; justify-content: space-between; gap: 0.25rem 1rem }
.riders > li { padding-block: 0.35rem }
.riders select, .seat-choices select { width: 14rem; max-width: 100% }

.seat-choices { margin: 0; padding: 0; list-style: none }
.seat-choices > li {
  display: flex;
  flex-wrap: wrap;
  align-items: center;
  justify-content: space-between;
  gap: 0.25rem 1rem;
  margin: 0;
  padding-block: 0.6rem;
  border-bottom: 1px solid var(--border);
}
.seat-choices label { display: flex; align-items: center; min-height: 2.2rem; margin: 0 }
.seat-choices label > input { margin-block: 0 }
.seat-choices small { flex-basis: 100%; color: var(--muted-foreground) }
.seat-choices small.danger { color: var(--destructive) }
.seat-choices .link { margin-inline-start: 0.5rem; font-size: inherit }
