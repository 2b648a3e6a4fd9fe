h2 {
  color: var(--mist);
  font: 700 0.75rem var(--font-sans);
  letter-spacing: 0.1em;
  text-transform: uppercase;
}

.today { display: flex; flex: none; gap: 0.6rem; align-items: center; height: 1.4rem }
.today .day-name { margin-right: auto }
.today h2 { margin: 0; color: var(--gold); font: 700 1.15rem var(--font-heading); letter-spacing: 0; text-transform: none }
.gentle { padding: 0 0.5rem; border-radius: 1rem; background: #9ccfff; color: var(--ink); font-size: 0.8rem; font-weight: 700 }

.countdown { position: relative; display: none; gap: 0.4rem; align-items: center; font-size: 0.8rem; font-variant-numeric: tabular-nums; white-space: nowrap }

.chart { display: flex; flex: 1; flex-direction: column; gap: 0.4rem; min-height: 9rem }
.chart header { display: flex; flex-wrap: wrap; gap: 0.2rem 0.6rem; align-items: center }
.chart h2 { margin: 0 auto 0 0 }
.plot { position: relative; flex: 1; overflow: hidden; border-radius: var(--radius) }

.legend { display: flex; gap: 0.3rem; align-items: center; color: var(--mist); font-size: 0.78rem }
.legend::before { content: ""; width: 9px; height: 15px; border: 2px solid; border-radius: 4px }
.legend.solid::before { background: currentColor }
.legend.zone::before { border: 0; border-radius: 0; background: #ffc94d66 }

/* The board always has room for seven jobs, so that the chart keeps its size. */
.jobs { flex: none; height: 16rem }
.jobs ul { display: grid; gap: 0.2rem; margin: 0.4rem 0 0; padding: 0 }
.jobs p { color: var(--mist) }

li {
  display: flex;
  gap: 0.5rem;
  align-items: center;
  min-width: 0;
  height: 1.9rem;
  margin: 0;
  padding: 0 0.35rem;
  border-radius: 8px;
  background: var(--panel);
  font-size: 0.85rem;
}

.stamp { position: relative; display: grid; flex: none; place-content: center; width: 1.3rem; height: 1.3rem; border: 2px solid; border-radius: 5px; font-weight: 700 }
.aboard .stamp { background: currentColor }
.aboard .stamp span { color: var(--ink) }

/* A kind's mark sits on its stamp's corner. They're the same marks that the chart has. */
.stamp i { position: absolute; top: -7px; right: -8px; display: grid; width: 12px; height: 12px; font-size: 12px }
.stamp :global(svg) { fill: currentColor }
.stamp-express { border-radius: 50% }
.stamp-express i { color: white; filter: drop-shadow(0 0 1px var(--ink)) }
.stamp-crate { border-radius: 0 }

.stamp-crate i {
  border: 1.5px solid #5a3a22;
  background:
    linear-gradient(45deg, transparent 43%, #5a3a22 0 57%, transparent 0),
    linear-gradient(-45deg, transparent 43%, #5a3a22 0 57%, transparent 0),
    #e0b06c;
}

.job { flex: 1; margin-left: 0.1rem; min-width: 0; line-height: 1.1 }
.kind { color: var(--gold); font-size: 0.7rem; font-variant-numeric: tabular-nums; font-weight: 700; white-space: nowrap }
.route { overflow: hidden; text-overflow: ellipsis; white-space: nowrap }
.fee { display: flex; gap: 0.2rem; align-items: center; color: var(--gold) }

.advice { flex: none; width: 4.6rem; border-radius: 1rem; color: var(--mist); font-size: 0.78rem; text-align: center }
.advice-steady { background: #8fe3a0; color: var(--ink); font-weight: 700 }
.advice-wait_for_tide { color: #9ccfff; white-space: nowrap }
.advice-faster::before { content: "▲ " / "" }
.advice-slower::before { content: "▼ " / "" }

/* Where room is short, the chart is enough to play by. */
@media (max-aspect-ratio: 1), (max-height: 600px) {
  .jobs { display: none }
  .countdown { display: flex }

  /* Three express parcels can be counting down at once, so the line closes up to fit "Gentle" too. */
  .today:has(.gentle), .today:has(.gentle) :is(.day-name, .countdown) { gap: 0.3rem }
  .today:has(.gentle) h2 { font-size: 0.9rem }
  .today .gentle { padding: 0 0.25rem; font-size: 0.7rem }
}
