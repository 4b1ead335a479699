.legend {
  margin-top: auto;
  padding-top: 1rem;
  border-top: 1px solid #ffffff1c;
  font-size: 0.88rem;
}

ul, ol {
  display: grid;
  gap: 0.5rem;
  margin: 0;
  padding: 0;
}

ol { padding-inline-start: 1.3rem; }
li, p { margin: 0; color: var(--mist); }
p { margin-top: 0.8rem; }
b { color: var(--snow); font-weight: 600; }

ul li {
  display: grid;
  grid-template-columns: 2.3rem 4.6rem 1fr;
  align-items: center;
}

i {
  display: grid;
  place-items: center;
  width: 1.6rem;
  height: 1.6rem;
  border-radius: 6px;
  color: #3a55b8;
}

.frozen { background: #c4dafc; box-shadow: inset 0 -3px #7793d6; }
.thawing { background: #fff8ec; box-shadow: inset 0 -3px #e2c9c4; }
.slush { background: #cbb1ba; }

.rules { width: 50rem; --gap: 2rem; --column-width: 13rem; }

@media (max-height: 720px) {
  .legend { padding-top: 0.7rem; }
  ul { gap: 0.25rem; }
}
