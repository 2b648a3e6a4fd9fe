/* The title */

h1 { margin: 0; color: var(--gold); font-size: 1.8rem; line-height: 1.05 }
.pitch { margin: 0; font-size: 0.95rem }

.gentle-switch { display: flex; flex: none; gap: 0.6rem; align-items: center; align-self: start; min-height: 2rem; margin: 0; font-weight: 700; cursor: pointer }

.lessons { display: grid; gap: 0.5rem; margin: 0 0 0.5rem; padding-left: 1.2rem; color: var(--mist); font-size: 0.9rem }
.lessons b { color: var(--cream) }

/* The tea break and the results */

.tea-break, .results { width: 26rem; border: 2px solid #ffc94d66; background: var(--ink); color: var(--cream) }
.tea-break::backdrop, .results::backdrop { background: #0b123355; backdrop-filter: none }
h2 { color: var(--gold); font-size: 1.8rem }
.tea-break footer button { flex: auto }

.best { color: var(--gold); font-weight: 700; text-align: center }

.results { text-align: center }
.results h2 { outline: none }
.results dl { display: grid; grid-template-columns: repeat(3, 1fr); gap: 0.5rem; margin: 1rem 0 }
.results dl div { display: block; padding: 0.6rem 0; border-radius: var(--radius); background: var(--panel) }
.results dt, .results .day, .goal { color: var(--mist) }
.results dd { margin: 0; font-size: 1.7rem; font-weight: 700 }
.onward { display: flex; flex-wrap: wrap; gap: 0.5rem; margin-top: 1rem }
.onward button { flex: auto; min-height: 2.75rem; border-radius: 2rem }
.results :global(.stars) { font-size: 2.6rem; line-height: 1 }

@media (max-width: 600px), (max-height: 560px) {
  h1 { font-size: 1.5rem }
  .pitch, .lessons { font-size: 0.85rem }
  .lessons { gap: 0.15rem; margin-bottom: 0 }
  :global(.booth) > .start { height: 3rem }
}

/* On a short screen the dialogs close up, so that their buttons show. */
@media (max-height: 560px) {
  .results, .tea-break { width: 34rem; padding: 0.6rem 1rem }
  .results :is(p, h2) { margin: 0.1rem 0 }
  .results h2, .results dd, .results :global(.stars) { font-size: 1.3rem }
  .results dl, .onward { margin: 0.4rem 0 0.2rem }
  .results dl div { padding: 0.2rem 0 }
  .onward .start { width: auto; height: auto; font-size: inherit }
}
