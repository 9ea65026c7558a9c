.per-hectare { display: grid; grid-template-columns: minmax(0, 1fr); gap: 0.9rem }
header { display: flex; flex-wrap: wrap; align-items: end; gap: 0.5rem }
h3 { margin: 0; font-family: var(--font-heading); font-size: 1.3rem }
h4 { margin: 0.6rem 0 0; font-size: 0.9rem }
p { overflow-wrap: anywhere }
small { display: block; margin-top: 0.6rem }
label { display: flex; align-items: center; gap: 0.5rem; white-space: nowrap }
input { width: 5.5rem }
.danger { order: 1; flex-basis: 100% }
