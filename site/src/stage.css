.forecast {
  position: absolute;
  top: 0.6rem;
  left: 0.6rem;
  padding: 0.35em 0.7em;
  border-radius: var(--radius);
  background: #c4dafc;
  color: var(--night);
  font-size: clamp(0.7rem, 1.2vw, 0.95rem);
  line-height: 1.25;
  pointer-events: none;

  & strong { display: block; font-size: 1.25em; }
}
