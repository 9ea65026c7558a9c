.workbench {
  display: grid;
  grid-template-columns: 17.5rem minmax(0, 1fr);
  gap: 1.25rem;
  align-items: start;
}

.cases {
  position: sticky;
  top: 1rem;
  max-height: calc(100dvh - 10.5rem);
  overflow: auto;
}

.cases h2 {
  margin: 1rem 0.5rem 0.25rem;
  font: 600 0.8rem var(--font-sans);
  color: var(--muted-foreground);
}

.cases h2:first-child { margin-top: 0.25rem }
ul { margin: 0; padding: 2px; list-style: none }

button {
  display: flex;
  align-items: center;
  gap: 0.6rem;
  width: 100%;
  padding: 0.35rem 0.5rem;
  border-radius: var(--radius);
  text-align: start;
}

button:hover { background: var(--muted) }

button[aria-current="true"] {
  background: var(--card);
  box-shadow: 0 0 0 1.5px var(--odd);
  font-weight: 600;
}

.symptom { flex: 1 }
small { color: var(--muted-foreground); font-weight: 400 }

.all-clear { display: grid; justify-items: center; gap: 0.5rem; padding-top: 14vh; text-align: center }
.all-clear h2 { margin: 0.75rem 0 0; font-size: 2.1rem }
.all-clear p { margin: 0 0 1rem; font-size: 1rem; color: var(--muted-foreground) }
.next-steps { display: flex; flex-wrap: wrap; justify-content: center; gap: 0.5rem }

.emblem {
  display: grid;
  padding: 1.5rem;
  border-radius: 50%;
  background: var(--wood);
  font-size: 3rem;
  color: var(--mended);
}

/* On a narrow screen, the list becomes a strip that scrolls sideways. */
@media (max-width: 56rem) {
  .workbench { grid-template-columns: minmax(0, 1fr); gap: 1rem }
  .cases { position: static }
  .cases * { flex: none; white-space: nowrap }
  .cases, ul { display: flex; align-items: center }
  .cases h2, .cases h2:first-child { margin: 0 0.5rem }
}
