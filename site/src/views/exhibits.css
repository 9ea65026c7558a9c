.exhibits { display: grid; grid-template-columns: repeat(2, minmax(0, 1fr)); gap: 0.75rem }
figure { display: flex; flex-direction: column; justify-content: space-between }

@media (max-width: 40rem) {
  .exhibits { grid-template-columns: minmax(0, 1fr) }
}
