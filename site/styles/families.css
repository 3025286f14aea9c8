.card-grid { display: grid; grid-template-columns: repeat(auto-fill, minmax(min(19rem, 100%), 1fr)); gap: 1rem }
.home, .car { display: flex; flex-direction: column; gap: 0.5rem }
:is(.home, .car) > header { display: flex; align-items: center; gap: 0.75rem; margin: 0 }
.home > .list { margin: 0 }
:is(.home, .car) > header > svg { flex: none; width: 1.4rem; height: 1.4rem; color: var(--primary-text) }
:is(.home, .car) > header > div { flex: 1; min-width: 0; overflow-wrap: anywhere }
:is(.home, .car) :is(h2, h3) { margin: 0; font-size: 1.05rem }
:is(.home, .car) small { color: var(--muted-foreground) }
.home > button { align-self: start; margin-top: auto }
