h2 {
  color: var(--mist);
  font: 700 0.75rem var(--font-sans);
  letter-spacing: 0.1em;
  text-transform: uppercase;
}

.today { display: flex; flex: none; gap: 0.6rem; align-items: center; height: 1.4rem }
.today h2 { margin: 0 auto 0 0; color: var(--gold); font: 700 1.15rem var(--font-heading); letter-spacing: 0; text-transform: none }

.chart { display: flex; flex: 1; flex-direction: column; gap: 0.4rem; min-height: 9rem }
.chart header { display: flex; flex-wrap: wrap; gap: 0.2rem 0.6rem; align-items: center }
.chart h2 { margin: 0 auto 0 0 }
.plot { position: relative; flex: 1; overflow: hidden; border-radius: var(--radius) }

.legend { display: flex; gap: 0.3rem; align-items: center; color: var(--mist); font-size: 0.78rem }
.legend::before { content: ""; width: 9px; height: 15px; border: 2px solid; border-radius: 4px }
.legend.solid::before { background: currentColor }
.legend.zone::before { border: 0; border-radius: 0; background: #ffc94d66 }

/* The board always has room for seven jobs, so that the chart keeps its size. */
.jobs { flex: none; height: 16rem }
.jobs ul { display: grid; gap: 0.2rem; margin: 0.4rem 0 0; padding: 0 }
.jobs p { color: var(--mist) }

li {
  display: flex;
  gap: 0.5rem;
  align-items: center;
  min-width: 0;
  height: 1.9rem;
  margin: 0;
  padding: 0 0.35rem;
  border-radius: 8px;
  background: var(--panel);
  font-size: 0.85rem;
}

.stamp { display: grid; flex: none; place-content: center; width: 1.3rem; height: 1.3rem; border: 2px solid; border-radius: 5px; font-weight: 700 }
.aboard .stamp { background: currentColor }
.aboard .stamp span { color: var(--ink) }
.route { flex: 1; overflow: hidden; text-overflow: ellipsis; white-space: nowrap }
.fee { display: flex; gap: 0.2rem; align-items: center; color: var(--gold) }

.advice { flex: none; width: 4.6rem; border-radius: 1rem; color: var(--mist); font-size: 0.78rem; text-align: center }
.advice-steady { background: #8fe3a0; color: var(--ink); font-weight: 700 }
.advice-tide { color: #9ccfff; white-space: nowrap }
.advice-faster::before { content: "▲ " / "" }
.advice-slower::before { content: "▼ " / "" }

/* Where room is short, the chart is enough to play by. */
@media (max-aspect-ratio: 1), (max-height: 600px) {
  .jobs { display: none }
}
