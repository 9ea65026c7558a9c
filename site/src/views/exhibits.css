.exhibits { display: grid; grid-template-columns: repeat(2, minmax(0, 1fr)); gap: 0.75rem }
figure { display: flex; flex-direction: column; justify-content: space-between }
.full-width { grid-column: 1 / -1; padding-block: 0.25rem }
.full-width :global(td) { height: 2.1rem; padding-block: 0 }
.full-width :global(tr:last-child td) { border-bottom: 0 }

@media (max-width: 40rem) {
  .exhibits { grid-template-columns: minmax(0, 1fr) }
}
