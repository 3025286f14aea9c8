@import "stet/look";
@import "./styles/boosters.css";
@import "./styles/editor.css";
@import "./styles/families.css";
@import "./styles/rides.css";
@import "./styles/week.css";

/* The build works out the page's colors from this one. `stet doc PAGE-PARTS.look` has the other settings, and the classes. */
@palette { color: #1f5fae; gray: warm }

:root {
  --radius: 10px;
  --font-size: 15px;
  --font-heading: ui-rounded, "SF Pro Rounded", "Nunito", "Varela Round", var(--font-sans);
  --bus-yellow: #ffc933;
}

.logo {
  display: inline-grid;
  place-items: center;
  width: 1.9em;
  height: 1.9em;
  border-radius: 0.55em;
  background: var(--bus-yellow);
  color: #2b2200;
}

/* Signing in */
.welcome {
  display: grid;
  grid-template-columns: repeat(auto-fit, minmax(min(20rem, 100%), 1fr));
  align-content: center;
  align-items: center;
  gap: 2rem 4rem;
  max-width: 60rem;
  min-height: 100dvh;
  margin-inline: auto;
  padding: 1.5rem;
}
.welcome h1 { font-size: clamp(2rem, 5vw, 3rem); line-height: 1.1 }
.welcome .logo { font-size: 1.75rem }
.welcome h1 + p { font-size: 1.15rem; color: var(--muted-foreground) }
.sign-in { width: 100%; max-width: 24rem; margin-inline: auto }
.signed-out { visibility: hidden }
.sign-in-again { width: 26rem; border: 0; background: none; box-shadow: none }
.sign-in-again[open] { display: grid; gap: 1rem }
.sign-in-again > .row { order: -1 }
.sign-in-again::backdrop { background: var(--background) }
fieldset[name=code] { display: contents }

/* Boosters. These colors are the same in the dark, like the boosters themselves. */
.seat-red { --seat: #dc3b33 }
.seat-orange { --seat: #e36f10 }
.seat-yellow { --seat: #c29200 }
.seat-green { --seat: #35963f }
.seat-teal { --seat: #0f9598 }
.seat-blue { --seat: #2f7be0 }
.seat-purple { --seat: #8a55d6 }
.seat-pink { --seat: #dd4d9b }
.seat-gray { --seat: #737a84 }
.seat-icon {
  display: inline-grid;
  flex: none;
  place-items: center;
  width: 1.35rem;
  height: 1.35rem;
  border-radius: 0.4rem;
  background: var(--seat);
  color: white;
  print-color-adjust: exact;
}
.seat-icon svg { width: 0.9rem; height: 0.9rem }
.seat-icon.absent { border: 2px dashed var(--destructive); background: none }
.seat-tag { display: inline-flex; align-items: center; gap: 0.4rem; font-weight: 600 }

.shell nav .newcomers { background: var(--bus-yellow); color: #2b2200 }
