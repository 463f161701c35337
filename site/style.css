@import "stet/look";

@palette { color: #a82a36; gray: warm }

:root {
  --wool: #f3e8cf;
  --binding: #3a2226;
  --gold: #eeab2a;
  --twill: repeating-linear-gradient(135deg, rgb(255 250 235 / 0.05) 0 2px, rgb(40 20 10 / 0.05) 2px 4px);
  --font-sans: "Iowan Old Style", "Palatino Linotype", Palatino, Georgia, serif;
  --font-heading: var(--font-sans);
  --font-size: 17px;
  --radius: 6px;
}

main {
  display: grid;
  grid-template: auto minmax(0, 1fr) auto / minmax(0, 1fr);
  height: 100dvh;
  background: var(--twill), var(--binding);
}

#cloth {
  width: 100%;
  height: 100%;
  touch-action: none;
  user-select: none;
}

/* The bars above and below the cloth are its binding, and each is tacked on with gold thread. */
main > header,
main > footer {
  display: flex;
  align-items: center;
  gap: 0.5rem 1.25rem;
  padding: 0.6rem 1.1rem 0.9rem;
  color: var(--wool);
  background: repeating-linear-gradient(90deg, var(--gold) 0 9px, transparent 9px 16px) 0 calc(100% - 4px) / 100% 2px no-repeat;
}

main > header hgroup {
  display: flex;
  flex: 1;
  flex-flow: row wrap;
  align-items: baseline;
  gap: 0 1rem;
}

h1 {
  font-size: 1.3rem;
  font-variant: small-caps;
  letter-spacing: 0.05em;
  white-space: nowrap;
}

main > header hgroup p {
  margin: 0;
  color: var(--gold);
  font-style: italic;
  white-space: nowrap;
}
