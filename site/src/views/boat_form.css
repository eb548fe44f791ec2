.weight { display: grid; gap: 0.25rem; font-size: 0.9rem }
.weight meter { width: 100% }

/* A narrow phone has no room for a container's name beside its figures. */
@media (width < 23rem) {
  .lines > li { flex-wrap: wrap }
  .lines > li .kind { flex-basis: 100% }
}
