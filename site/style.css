@import "stet/look";

@palette { color: #ffc94d }

:root {
  --ink: #14243a;
  --panel: #1d3350;
  --cream: #fff4dc;
  --gold: #ffc94d;
  --mist: #a9bdd6;
  --radius: 12px;
  --font-sans: ui-rounded, "Trebuchet MS", Arial, sans-serif;
  --font-heading: Georgia, "DejaVu Serif", serif;
}

body { background: var(--ink) }
canvas { display: block; position: absolute; width: 100%; height: 100% }
button.primary { background: var(--gold); color: var(--ink); font-weight: 700 }

main {
  display: grid;
  grid-template: minmax(0, 1fr) / minmax(0, 1fr) clamp(20rem, 31vw, 30rem);
  height: 100dvh;
  background: var(--ink);
  color: var(--cream);
}

/* The harbor */

.stage { position: relative }
.harbor { position: absolute; inset: 0 }

.top-bar { position: absolute; inset: 0.75rem 0.75rem auto; display: flex; gap: 0.4rem; justify-content: end; pointer-events: none }

.top-bar button { flex: none; width: 2.5rem; height: 2.5rem; border: 0; border-radius: 50%; background: #14243ad0; color: var(--cream); pointer-events: auto }

.phase-playing :is(.harbor, .plot, .motor, .motor button) {
  cursor: pointer;
  touch-action: none;
  -webkit-user-select: none;
  user-select: none;
  -webkit-tap-highlight-color: transparent;
}

/* The booth, which has a scalloped awning */

.booth {
  display: flex;
  flex-direction: column;
  gap: 0.75rem;
  padding: 2.75rem 1.25rem 1.25rem;
  overflow-y: auto;
  background:
    radial-gradient(circle at 25% 0, #e04a3f 13.5px, transparent 14.5px) 0 14px / 56px 16px repeat-x local,
    radial-gradient(circle at 75% 0, var(--cream) 13.5px, transparent 14.5px) 0 14px / 56px 16px repeat-x local,
    linear-gradient(90deg, #e04a3f 50%, var(--cream) 0) 0 0 / 56px 14px repeat-x local;
}

/* The Start button and the motor's share one shape. */
.start, .motor { flex: none }
.start, .motor button { width: 100%; height: 3.5rem; border: 0; border-radius: 2rem; font-size: 1.2rem }

.motor { position: sticky; bottom: 0; margin-top: auto }

.motor button {
  background: #cf3b31;
  box-shadow: 0 5px 0 #86231f;
  color: white;
  font-weight: 700;
  transition: none;
}

.motor button[aria-pressed="true"] {
  translate: 0 4px;
  background: var(--gold);
  box-shadow: 0 1px 0 #a87a16, 0 0 24px #ffc94d66;
  color: var(--ink);
}

/* A day's name, in play and in the results */

.day-name { display: flex; gap: 0.5rem; align-items: center; justify-content: center }

/* A tall screen has the booth below the harbor. */
@media (max-aspect-ratio: 1) {
  main { grid-template: min(100vw, 50dvh) minmax(0, 1fr) / minmax(0, 1fr) }
  main.phase-title { grid-template-rows: min(100vw, 34dvh) minmax(0, 1fr) }
}

@media (max-width: 600px), (max-height: 560px) {
  .booth { gap: 0.5rem; padding: 0.75rem 0.75rem 1rem; background: none }
  .top-bar { inset: 0.5rem 0.5rem auto }
}
