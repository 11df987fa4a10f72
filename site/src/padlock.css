.padlocks { display: flex; flex-wrap: wrap; justify-content: center; gap: 1rem min(2.5rem, 3vw) }
.padlock { display: grid; justify-items: center; margin: 0; --body: #c9a24b; --edge: #96742a }
.padlock.new { --body: #dd6a3c; --edge: #a8451f }

/* This is the shackle. */
.padlock::before {
  content: "";
  width: 55%;
  aspect-ratio: 5 / 3;
  border: 0.75rem solid #a3abad;
  border-bottom: 0;
  border-radius: 6rem 6rem 0 0;
}

.dials {
  display: flex;
  gap: 0.14em;
  padding: 0.85em 0.5em;
  border-radius: 0.5em;
  border-bottom: 0.18em solid var(--edge);
  background: var(--body);
  font: 700 clamp(1.35rem, 5.5vw, 2rem) / 1.5 ui-monospace, monospace;
}

.dials span {
  width: 1.15em;
  border-radius: 0.18em;
  background: linear-gradient(#cfcabd, #fffdf6 25% 75%, #cfcabd);
  box-shadow: 0 0 0 1px var(--edge);
  color: #1f1d18;
  text-align: center;
}

figcaption { margin-top: 0.5rem; color: var(--foreground); font-weight: 600 }
