.as-before { display: grid; justify-items: start; gap: 0.25rem; }
p { margin: 0; font-size: 0.85rem; }
