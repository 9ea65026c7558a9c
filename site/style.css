@import "stet/look";

@palette { color: #1f6b52; gray: warm }

/* What's odd is the red of plantation soil, and what's mended is eucalyptus green. */
:root {
  --odd: #b4431f;
  --mended: #1f6b52;
  --wood: #ecdcbd;
  --bark: #a58d66;
  --tag: #dedbd2;
  --paper: #f7f4ec;
  --font-heading: "Iowan Old Style", "Palatino Linotype", Georgia, "Liberation Serif", serif;
  --font-sans: -apple-system, "Segoe UI", Roboto, "Liberation Sans", sans-serif;
}

@media screen and (prefers-color-scheme: dark) {
  :root {
    --odd: #f59370;
    --mended: #6fcfa8;
    --wood: #4c4230;
    --bark: #94815f;
    --tag: #38362f;
    --paper: #161513;
  }
}

html, body { background: var(--paper) }
h2 { font-family: var(--font-heading) }

.masthead {
  display: flex;
  flex-wrap: wrap;
  align-items: center;
  gap: 0.75rem;
  padding: 0.8rem var(--margin);
  background: #163a2e;
  color: #f4eedd;
}

.page { --margin: max(clamp(0.9rem, 2vw, 1.75rem), (100vw - 96rem) / 2) }
.masthead hgroup { flex: 1; gap: 0 }
.masthead h1 { margin: 0; font-size: 1.5rem; line-height: 1.15; white-space: nowrap }
.masthead p { margin: 0; color: #b9cfc2 }
.masthead button { border-color: #5c7d70; background: none; color: inherit }
.masthead button:enabled:hover { background: #ffffff1f }
.masthead button:focus-visible { outline-color: #f4eedd }
.masthead .paste-button { background: #e3c48c; color: #163a2e; font-weight: 600 }
.masthead .paste-button:enabled:hover { background: #f0d7a9 }
.sample-note { font-style: italic; color: #e3c48c }
.logo { width: 2.75rem; fill: none; stroke: #e3c48c; stroke-width: 2; stroke-linecap: round }
main { padding: 0.4rem var(--margin) 2rem }
[role="tabpanel"] { margin: 0; padding-top: 1rem }
.reopened { display: flex; flex-wrap: wrap; align-items: center; gap: 0.5rem 1rem; margin-block: 0.6rem }
.reopened p { flex: 1 1 22rem; margin: 0 }

.report { display: grid; grid-template-columns: minmax(0, 1fr); gap: 0.9rem }
.report > header { display: flex; flex-wrap: wrap; align-items: end; gap: 0.5rem }
.report hgroup { flex: 1 1 22rem }
.report h2 { margin: 0; font-size: 1.7rem }
.report p { margin-block: 0 }

.panel {
  min-width: 0;
  margin: 0;
  padding: 0.75rem;
  border: 1px solid var(--border);
  border-radius: var(--radius);
  background: var(--card);
}

.panel tr { --row-background: var(--card) }
.panel th { background: var(--card) }
.panel figcaption { margin: 0 0 0.4rem; font-size: 0.9rem; font-weight: 600; color: var(--foreground) }

.legend {
  display: flex;
  flex-wrap: wrap;
  justify-content: center;
  gap: 0 1rem;
  margin: 0.4rem 0 0;
  font-size: 0.8rem;
  color: var(--muted-foreground);
}

.legend span::before {
  content: "";
  display: inline-block;
  width: 1.1rem;
  margin-right: 0.35rem;
  vertical-align: middle;
}

.key-odd::before { border-top: 2px dashed var(--odd) }
.key-mended::before { border-top: 3px solid var(--mended) }
.key-plain::before { border-top: 1px solid var(--bark) }

/* A tree's number is drawn like the aluminum tag that's nailed to it. */
.tree-tag {
  display: inline-block;
  min-width: 2rem;
  padding: 0.1rem 0.4rem;
  border-radius: 1rem 0.3rem 0.3rem 1rem;
  background: var(--tag);
  font-weight: 600;
  text-align: center;
  white-space: nowrap;
}

.tree-tag.odd { background: var(--odd); color: var(--card); print-color-adjust: exact }
del { color: var(--odd); text-decoration-color: color-mix(in srgb, var(--odd) 45%, transparent) }
ins { color: var(--mended); font-weight: 700; text-decoration: none }

.key-help { display: grid; grid-template-columns: repeat(3, auto); gap: 0 1.25rem; margin: 0 }
.key-help > * { align-items: center; gap: 0.5rem; padding: 0.15rem 0; border: 0 }
.key-help dt { font-size: 0.8rem; color: var(--muted-foreground) }

@media (max-width: 72rem) {
  .key-help { display: none }
}

@media (max-width: 56rem) {
  .masthead p { display: none }
}

@media (max-width: 40rem) {
  .masthead { justify-content: end; row-gap: 0.4rem }
  .masthead hgroup { flex-basis: 75% }
  .logo { width: 2rem }
  .sample-note { margin-right: auto }
}

@media print {
  html, body { background: none }
  main { padding: 0 }
  .masthead, [role="tablist"], .report > header button, form button, .toasts { display: none }
}
