.arrival {
  position: absolute;
  inset: auto 0 4%;
  display: grid;
  gap: 0.3rem;
  width: min(21rem, 88%);
  margin-inline: auto;
  padding: 1.1rem;
  border-radius: 18px;
  background: var(--night);
  box-shadow: 0 12px 40px #151a3a80;
  text-align: center;
  animation: rise 0.7s ease-out;
}

h2 { font: 400 1.6rem / 1.15 var(--font-heading); }
p { color: var(--mist); }
.reward { font-size: 1.9rem; line-height: 1; }

.choices {
  display: flex;
  gap: 0.5rem;
  margin-top: 0.5rem;

  & button { flex: 1; min-height: 2.75rem; }
}

/* The card holds back at first, so that the sled is seen to arrive. */
@keyframes rise {
  0%, 50% { opacity: 0; translate: 0 0.75rem; }
}

@media (prefers-reduced-motion: reduce) {
  .arrival { animation: none; }
}
