.results { display: grid; gap: 1rem; margin: 0; padding: 0; list-style: none }
header { display: flex; gap: 1rem; align-items: center; justify-content: space-between }
h3 { font-size: 1.15rem }
.aside { font-size: 0.85rem }
