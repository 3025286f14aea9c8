@import "stet/look";

/* The build works out the page's colors from this one. `stet doc PAGE-PARTS.look` has the other settings, and the classes. */
@palette { color: #1f5fae; gray: warm }

:root {
  --radius: 12px;
  --font-heading: ui-rounded, "SF Pro Rounded", "Nunito", "Varela Round", var(--font-sans);
  --bus-yellow: #ffc933;
}

.logo {
  display: inline-grid;
  place-items: center;
  width: 1.9em;
  height: 1.9em;
  border-radius: 0.55em;
  background: var(--bus-yellow);
  color: #2b2200;
}

/* Signing in */
.welcome {
  display: grid;
  grid-template-columns: repeat(auto-fit, minmax(min(20rem, 100%), 1fr));
  align-content: center;
  align-items: center;
  gap: 2rem 4rem;
  max-width: 60rem;
  min-height: 100dvh;
  margin-inline: auto;
  padding: 1.5rem;
}
.welcome h1 { font-size: clamp(2rem, 5vw, 3rem); line-height: 1.1 }
.welcome .logo { font-size: 1.75rem }
.welcome h1 + p { font-size: 1.15rem; color: var(--muted-foreground) }
.sign-in { width: 100%; max-width: 24rem; margin-inline: auto }
.signed-out { visibility: hidden }
.sign-in-again { width: 26rem; border: 0; background: none; box-shadow: none }
.sign-in-again[open] { display: grid; gap: 1rem }
.sign-in-again > .row { order: -1 }
.sign-in-again::backdrop { background: var(--background) }
fieldset[name=code] { display: contents }

/* Families */
.card-grid { display: grid; grid-template-columns: repeat(auto-fill, minmax(min(19rem, 100%), 1fr)); gap: 1rem }
.home, .car { display: flex; flex-direction: column; gap: 0.5rem }
:is(.home, .car) > header { display: flex; align-items: center; gap: 0.75rem }
:is(.home, .car) > header > svg { flex: none; width: 1.4rem; height: 1.4rem; color: var(--primary-text) }
:is(.home, .car) > header > div { flex: 1; min-width: 0; overflow-wrap: anywhere }
:is(.home, .car) :is(h2, h3) { margin: 0; font-size: 1.05rem }
:is(.home, .car) small { color: var(--muted-foreground) }
.home > button { align-self: start; margin-top: auto }
