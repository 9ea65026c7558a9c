select { width: auto }
small { display: block; margin-top: 0.6rem }

.before-and-after {
  display: grid;
  grid-template-columns: repeat(auto-fit, minmax(min(20rem, 100%), 1fr));
  gap: 0.9rem;
}
