.paste { width: min(46rem, 100vw - 1.5rem); max-width: none }
form { max-width: none }
h2 { font-size: 1.5rem }
h2, p { margin: 0 }
.findings { min-height: 1.5rem; overflow-wrap: anywhere }
.findings p { max-height: 9rem; overflow-y: auto }
.read-columns { margin: 0.4rem 0 }
.read-columns figcaption { margin: 0; font-size: inherit; color: inherit }
.read-columns ul { columns: 19rem; margin: 0; padding: 0; list-style: none; font-size: 0.85rem }
.read-columns li { margin: 0; break-inside: avoid }
.sample { margin-right: auto }

textarea {
  field-sizing: fixed;
  width: 100%;
  height: 11rem;
  font: 0.85rem / 1.5 ui-monospace, Menlo, Consolas, monospace;
  tab-size: 16;
}
