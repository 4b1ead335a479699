.holder { display: contents; }

.unsaved {
  inset: auto 1rem 1rem;
  display: flex;
  align-items: center;
  gap: 1rem;
  width: fit-content;
  margin: 0 auto;
  padding: 0.5rem 0.5rem 0.5rem 1rem;
  border: 0;
  border-radius: var(--radius);
  background: var(--snow);
  color: var(--night);
  line-height: 1.35;

  & button { flex: none; color: var(--snow); }
}
