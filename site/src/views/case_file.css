.case-file {
  display: grid;
  grid-template-columns: 20.5rem minmax(0, 1fr);
  gap: 1rem 1.25rem;
  align-items: start;
  outline: none;
}

header { grid-column: 1 / -1 }
header p { margin: 0 }
h2 { margin: 0.1rem 0 0.2rem; font-size: clamp(1.5rem, 4vw, 2.1rem) }
.eyebrow { font-size: 0.8rem; font-weight: 600; color: var(--odd) }
.evidence { font-size: 1rem; color: var(--muted-foreground) }

.judgment, .explanations { display: grid; gap: 0.4rem }
.explanations { margin: 0; padding: 0; border: 0 }
legend { margin-bottom: 0.4rem; padding: 0; font-size: 0.9rem; font-weight: 600 }
.doubt { margin: 0; font-size: 0.85rem; color: var(--odd) }

.explanation {
  display: grid;
  grid-template-columns: auto 1fr auto;
  align-items: center;
  gap: 0.35rem 0.6rem;
  padding: 0.55rem 0.75rem;
  border: 1px solid var(--border);
  border-radius: var(--radius);
  cursor: pointer;
}

.explanation > * { grid-column: auto; margin: 0 }
.explanation:hover, .explanation:has(:checked) { background: var(--card) }
.explanation:has(:checked) { border-color: var(--mended); box-shadow: 0 0 0 1px var(--mended) }
.unlikely:not(:has(:checked)) { color: var(--muted-foreground) }
.unlikely strong { font-weight: 400 }
.unlikely .fit-bar { display: none }
.fit { font-variant-numeric: tabular-nums }
.explanation > :is(.fit-bar, .effect, .bystanders) { grid-column: 2 / -1 }
.fit-bar { height: 5px; border-radius: 3px; background: var(--muted); overflow: hidden }
.fit-bar span { display: block; height: 100%; background: var(--mended) }
.effect { font-weight: 400; line-height: 1.45; color: var(--muted-foreground) }
.bystanders { font-weight: 400; line-height: 1.45; color: var(--odd) }

/* The buttons stay in view, however many explanations there are. */
.verdict-buttons {
  position: sticky;
  bottom: 0;
  display: flex;
  flex-wrap: wrap;
  gap: 0.5rem;
  padding: 0.5rem 0;
  background: var(--paper);
}

.verdict-buttons button { flex: 1 1 auto; min-height: 2.5rem }
.verdict-buttons .accept { flex-basis: 100% }

@media (max-width: 72rem) {
  .case-file { grid-template-columns: minmax(0, 1fr) }
}
