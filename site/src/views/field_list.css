.report { outline: none }

.errands {
  display: grid;
  grid-template-columns: min(22rem, 30%) minmax(0, 1fr);
  gap: 1.5rem;
  align-items: start;
  break-inside: avoid;
}

figure { margin: 0 }
small { display: block }
form { display: flex; flex-direction: row; gap: 0.4rem }
input { width: 5.5rem }

@media screen and (max-width: 64rem) {
  .errands { grid-template-columns: minmax(0, 1fr) }
}

@media print {
  input::placeholder { color: transparent }
}
