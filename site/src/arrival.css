/* It lies over the figures and the report, so the picture is clear and Undo keeps its place. */
.arrival {
  grid-area: 1 / 1 / 3;
  position: relative;
  display: grid;
  align-content: center;
  gap: 0.1rem;
  padding: 0.5rem;
  border: 1px solid var(--gold);
  border-radius: var(--radius);
  background: var(--night);
  box-shadow: 0 0 0 4px var(--night);
  text-align: center;
  animation: appear 0.7s ease-out;
}

.reward {
  display: flex;
  flex-wrap: wrap;
  align-items: center;
  justify-content: center;
  gap: 0 0.6rem;
  font-size: 1.3rem;
}

h2 { font: 400 1em / 1.15 var(--font-heading); }
p { color: var(--mist); font-size: 0.88rem; line-height: 1.35; }

.choices {
  display: flex;
  gap: 0.5rem;
  margin-top: 0.3rem;

  & button { flex: 1; min-height: 2.75rem; }
}

/* The card holds back at first, so that the sled is seen to arrive. */
@keyframes appear {
  0%, 50% { opacity: 0; }
}

@media (prefers-reduced-motion: reduce) {
  .arrival { animation: none; }
}
