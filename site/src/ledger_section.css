.ledger { --gap: 0.75rem; }

/* The outline is the battery, so a plan that needs too much spills past its terminal. */
.budget {
  position: relative;
  display: flex;
  height: 1.9rem;
  margin: 0.25rem 0.75rem 0.25rem 0.25rem;

  i { box-shadow: inset -1px 0 var(--background); }

  /* This runs under the stretch that readings added to the battery, or took off it. */
  .readings { position: absolute; top: calc(100% + 0.35rem); height: 0.35rem; }
  &:has(.readings) { margin-bottom: 0.7rem; }

  b {
    position: absolute;
    inset-block: -0.25rem;
    left: -0.25rem;
    box-sizing: content-box;
    padding-inline: 0.125rem;
    border: 0.125rem solid var(--foreground);
    border-radius: 0.35rem;
  }

  b::after {
    position: absolute;
    top: 30%;
    left: 100%;
    width: 0.4rem;
    height: 40%;
    border-radius: 0 0.2rem 0.2rem 0;
    background: var(--foreground);
    content: "";
  }
}

.before { background: light-dark(#c3c1b8, #6b6960); }
.upkeep { background: light-dark(#8ba6b8, #5d7f96); }
.fixes { background: var(--safe); }
.transmissions { background: light-dark(#9ccbaa, #3a7556); }
.readings { background: var(--reading); }
.reserve { background: color-mix(in srgb, var(--reserve) 75%, transparent); }

.ledger :global(tr:has(.total) td) { font-weight: 700; }
