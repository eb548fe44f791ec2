.weight { display: grid; gap: 0.25rem; font-size: 0.9rem }
.weight meter { width: 100% }
