@import "stet/look";

@palette { color: #ffc94d }

:root {
  --ink: #14243a;
  --panel: #1d3350;
  --cream: #fff4dc;
  --gold: #ffc94d;
  --mist: #a9bdd6;
  --radius: 12px;
  --font-sans: ui-rounded, "Trebuchet MS", Arial, sans-serif;
  --font-heading: Georgia, "DejaVu Serif", serif;
}

body { background: var(--ink) }
canvas { display: block; position: absolute; width: 100%; height: 100% }
button.primary { background: var(--gold); color: var(--ink); font-weight: 700 }

main {
  display: grid;
  grid-template: minmax(0, 1fr) / minmax(0, 1fr) clamp(20rem, 31vw, 30rem);
  height: 100dvh;
  background: var(--ink);
  color: var(--cream);
}

/* The harbor */

.stage { position: relative }
.harbor { position: absolute; inset: 0 }

.top-bar { position: absolute; inset: 0.75rem 0.75rem auto; display: flex; gap: 0.4rem; justify-content: end; pointer-events: none }

.top-bar button { flex: none; width: 2.5rem; height: 2.5rem; border: 0; border-radius: 50%; background: #14243ad0; color: var(--cream); pointer-events: auto }

.phase-playing :is(.harbor, .plot, .motor, .motor button) {
  cursor: pointer;
  touch-action: none;
  -webkit-user-select: none;
  user-select: none;
  -webkit-tap-highlight-color: transparent;
}

/* The booth, which has a scalloped awning */

.booth {
  display: flex;
  flex-direction: column;
  gap: 0.75rem;
  padding: 2.75rem 1.25rem 1.25rem;
  overflow-y: auto;
  background:
    radial-gradient(circle at 25% 0, #e04a3f 13.5px, transparent 14.5px) 0 14px / 56px 16px repeat-x local,
    radial-gradient(circle at 75% 0, var(--cream) 13.5px, transparent 14.5px) 0 14px / 56px 16px repeat-x local,
    linear-gradient(90deg, #e04a3f 50%, var(--cream) 0) 0 0 / 56px 14px repeat-x local;
}

h1 { margin: 0; color: var(--gold); font-size: 1.8rem; line-height: 1.05 }

.booth > p { margin: 0; font-size: 0.95rem }
.lessons { display: grid; gap: 0.5rem; margin: 0 0 0.5rem; padding-left: 1.2rem; color: var(--mist); font-size: 0.9rem }
.lessons b { color: var(--cream) }

.start, .motor { flex: none }
.motor { position: sticky; bottom: 0; margin-top: auto }
.start, .motor button { width: 100%; height: 3.5rem; border: 0; border-radius: 2rem; font-size: 1.2rem }

.motor button {
  background: #cf3b31;
  box-shadow: 0 5px 0 #86231f;
  color: white;
  font-weight: 700;
  transition: none;
}

.motor button[aria-pressed="true"] {
  translate: 0 4px;
  background: var(--gold);
  box-shadow: 0 1px 0 #a87a16, 0 0 24px #ffc94d66;
  color: var(--ink);
}

/* The days, on the title */

.days { display: flex; flex: none; gap: 3px; margin: 0; padding: 0; overflow: visible; border: 0; box-shadow: none }

.days [role="tab"] {
  display: flex;
  flex: auto;
  flex-direction: column;
  gap: 0;
  align-items: center;
  height: auto;
  margin: 0;
  padding: 0.3rem 0;
  border: 2px solid transparent;
  border-radius: 8px;
  background: var(--panel);
  box-shadow: none;
  color: var(--cream);
  font-size: 0.7rem;
  line-height: 1rem;
  opacity: 1;
}

.days [role="tab"][aria-selected="true"] { border-color: var(--gold); color: var(--gold) }
.days [role="tab"]:is(:disabled, [aria-disabled="true"]) { border: 2px dashed #3a5375; background: none; color: var(--mist) }

.days small { color: inherit; font-size: 0.66rem; font-weight: 400 }

/* There's room for two lines, so that the Start button stays put. */
.summary { flex: none; min-height: 2lh; margin: 0; padding: 0; font-size: 0.9rem; line-height: 1.3 }

.gentle-switch { display: flex; flex: none; gap: 0.6rem; align-items: center; align-self: start; min-height: 2rem; margin: 0; font-weight: 700; cursor: pointer }

/* A day's name, in play and in the results */

.day-name { display: flex; gap: 0.5rem; align-items: center; justify-content: center }
.gentle { padding: 0 0.5rem; border-radius: 1rem; background: #9ccfff; color: var(--ink); font-size: 0.8rem; font-weight: 700 }

/* Dialogs */

dialog { width: 26rem; border: 2px solid #ffc94d66; background: var(--ink); color: var(--cream) }
dialog::backdrop { background: #0b123355; backdrop-filter: none }
dialog h2 { color: var(--gold); font-size: 1.8rem }
.tea-break footer button { flex: auto }

.best { color: var(--gold); font-weight: 700; text-align: center }

.results { text-align: center }
.results h2 { outline: none }
.results dl { display: grid; grid-template-columns: repeat(3, 1fr); gap: 0.5rem; margin: 1rem 0 }
.results dl div { display: block; padding: 0.6rem 0; border-radius: var(--radius); background: var(--panel) }
.results dt, .results .day, .goal { color: var(--mist) }
.results dd { margin: 0; font-size: 1.7rem; font-weight: 700 }
.onward { display: flex; flex-wrap: wrap; gap: 0.5rem; margin-top: 1rem }
.onward button { flex: auto; min-height: 2.75rem; border-radius: 2rem }
.results .stars { font-size: 2.6rem; line-height: 1 }
.stars { display: block; color: #3a5375 }
.stars svg, .stamp svg { fill: currentColor }
.stars .is-earned { color: var(--gold) }

/* A tall screen has the booth below the harbor. */
@media (max-aspect-ratio: 1) {
  main { grid-template: min(100vw, 50dvh) minmax(0, 1fr) / minmax(0, 1fr) }
  main.phase-title { grid-template-rows: min(100vw, 34dvh) minmax(0, 1fr) }
}

@media (max-width: 600px), (max-height: 560px) {
  .booth { gap: 0.5rem; padding: 0.75rem 0.75rem 1rem; background: none }
  .booth > p, .lessons, .summary { font-size: 0.85rem }
  .lessons { gap: 0.15rem; margin-bottom: 0 }
  .top-bar { inset: 0.5rem 0.5rem auto }
  .booth > .start { height: 3rem }
  h1 { font-size: 1.5rem }
}

/* On a short screen the dialogs close up, so that their buttons show. */
@media (max-height: 560px) {
  .results, .tea-break { width: 34rem; padding: 0.6rem 1rem }
  .results :is(p, h2) { margin: 0.1rem 0 }
  .results h2, .results dd, .results .stars { font-size: 1.3rem }
  .results dl, .onward { margin: 0.4rem 0 0.2rem }
  .results dl div { padding: 0.2rem 0 }
  .onward .start { width: auto; height: auto; font-size: inherit }
}
