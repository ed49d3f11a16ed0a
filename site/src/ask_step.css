textarea { min-height: 2.75rem; font-size: 1rem; resize: none }

.outcomes { display: grid; grid-template-columns: repeat(2, minmax(0, 1fr)); gap: 0.75rem; align-items: start }

/* A wide screen has the message beside every step. */
@media (min-width: 60rem) {
  .small-screens { display: none }
}
