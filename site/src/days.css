.days { display: flex; flex: none; gap: 3px; margin: 0; padding: 0; overflow: visible; border: 0; box-shadow: none }

.days :global([role="tab"]) {
  display: flex;
  flex: auto;
  flex-direction: column;
  gap: 0;
  align-items: center;
  height: auto;
  margin: 0;
  padding: 0.3rem 0;
  border: 2px solid transparent;
  border-radius: 8px;
  background: var(--panel);
  box-shadow: none;
  color: var(--cream);
  font-size: 0.7rem;
  line-height: 1rem;
  opacity: 1;
}

.days :global([role="tab"][aria-selected="true"]) { border-color: var(--gold); color: var(--gold) }
.days :global([role="tab"]:is(:disabled, [aria-disabled="true"])) { border: 2px dashed #3a5375; background: none; color: var(--mist) }

.days small { color: inherit; font-size: 0.66rem; font-weight: 400 }

/* There's room for two lines, so that the Start button stays put. */
.summary { flex: none; min-height: 2lh; margin: 0; padding: 0; font-size: 0.9rem; line-height: 1.3 }

.stars { display: block; color: #3a5375 }
.stars :global(svg) { fill: currentColor }
.stars .is-earned { color: var(--gold) }

@media (max-width: 600px), (max-height: 560px) {
  .summary { font-size: 0.85rem }
}
