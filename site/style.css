@import "stet/look";

@palette { color: #a82a36; gray: warm }

:root {
  --wool: #f3e8cf;
  --binding: #3a2226;
  --gold: #eeab2a;
  --twill: repeating-linear-gradient(135deg, rgb(255 250 235 / 0.05) 0 2px, rgb(40 20 10 / 0.05) 2px 4px);
  --font-sans: "Iowan Old Style", "Palatino Linotype", Palatino, Georgia, serif;
  --font-heading: var(--font-sans);
  --font-size: 17px;
  --radius: 6px;
}

main {
  display: grid;
  grid-template: auto minmax(0, 1fr) auto / minmax(0, 1fr);
  height: 100dvh;
  background: var(--twill), var(--binding);
}

.stage {
  --panel-width: min(22rem, 48vw);
  position: relative;
  display: grid;
  grid-template: minmax(0, 1fr) / minmax(0, 1fr) auto;
}

.picture { position: relative }

#cloth {
  position: absolute;
  width: 100%;
  height: 100%;
  touch-action: none;
  user-select: none;
  outline: none;
  cursor: crosshair;
}

/* Space lobs only while the cloth has the focus, so that has to show. */
#cloth:focus-visible {
  outline: 2px dashed #c22f3d;
  outline-offset: -5px;
}

#cloth.gripping { cursor: grab }

.notices {
  position: absolute;
  inset: 0.3rem 0.6rem auto;
  display: grid;
  justify-items: center;
  gap: 0.5rem;
  pointer-events: none;
}

.notices [role="alert"] {
  margin: 0;
  padding: 0.3rem 0.8rem;
  border-radius: var(--radius);
  color: var(--wool);
  background: var(--twill), #a82a36;
  font-size: 0.85rem;
  text-align: center;
}

/* The bars above and below the cloth are its binding, and each is tacked on with gold thread. */
main > header,
main > footer {
  display: flex;
  align-items: center;
  gap: 0.5rem 1.25rem;
  padding: 0.6rem 1.1rem 0.9rem;
  color: var(--wool);
  background: repeating-linear-gradient(90deg, var(--gold) 0 9px, transparent 9px 16px) 0 calc(100% - 4px) / 100% 2px no-repeat;
}

main > header hgroup {
  display: flex;
  flex: 1;
  flex-flow: row wrap;
  align-items: baseline;
  gap: 0 1rem;
}

h1 {
  font-size: 1.3rem;
  font-variant: small-caps;
  letter-spacing: 0.05em;
  white-space: nowrap;
}

main > header hgroup p {
  margin: 0;
  color: var(--gold);
  font-style: italic;
  white-space: nowrap;
}

.moves {
  margin: 0;
  line-height: 1.15;
  white-space: nowrap;
}

.moves .way {
  display: block;
  color: var(--gold);
}

progress {
  width: clamp(3rem, 16vw, 14rem);
  height: 4px;
  border-radius: 0;
  background: rgb(243 232 207 / 0.25);
  mask: repeating-linear-gradient(90deg, #000 0 10px, transparent 10px 14px);
}

progress::-webkit-progress-bar { background: none }
progress::-webkit-progress-value { background: var(--gold) }
progress::-moz-progress-bar { background: var(--gold) }

main > footer {
  padding-block: 0.8rem 0.5rem;
  background-position: 0 4px;
}

/* Going back several pickups takes several quick taps, which mustn't zoom the page. */
main > footer button { touch-action: manipulation }

/* The remark has a fixed height, so that the cloth doesn't jump when it changes. */
[role="status"] {
  flex: 1;
  align-content: center;
  height: 2lh;
  margin: 0;
  line-height: 1.25;
}

[role="status"] b { color: var(--gold) }

.tools {
  display: flex;
  align-items: center;
  gap: 0.5rem;
}

.tools .segmented {
  background: rgb(0 0 0 / 0.25);
}

/* A button is a scrap of felt with a stitched edge. */
:is(.tools, dialog footer, .confirm-buttons) button {
  position: relative;
  border: 0;
  color: var(--wool);
  background: var(--twill), #5a363a;
  box-shadow: none;
}

:is(.tools, dialog footer, .confirm-buttons) button::after {
  content: "";
  position: absolute;
  inset: 3px;
  border: 1px dashed;
  border-radius: 4px;
  opacity: 0.45;
}

:is(.tools, dialog footer, .confirm-buttons) button:hover:enabled { filter: brightness(1.15) }
:is(.tools, dialog footer, .confirm-buttons) button:focus-visible { outline: 2px solid var(--gold) }

:is(.tools, dialog footer, .confirm-buttons) button[aria-pressed="true"] {
  color: var(--binding);
  background: var(--twill), var(--wool);
}

:is(.tools, dialog footer, .confirm-buttons) button.primary {
  color: var(--binding);
  background: var(--twill), var(--gold);
}

/* The answer that wipes a crossing is in red felt. */
dialog .confirm-buttons button.danger { background: var(--twill), #a82a36 }

/* The close-up's panel goes beside the cloth, or under it in an upright window. */
.close-up {
  display: grid;
  align-content: center;
  gap: 0.6rem;
  width: var(--panel-width);
  padding: 0.5rem 0.7rem;
  overflow-y: auto;
  color: var(--wool);
  font-size: 0.9rem;
}

.close-up .tools { justify-content: center }
.close-up .tools.herd { gap: 0.25rem }

/* Turning a potato takes several quick taps, which mustn't zoom the page. */
.close-up .tools button {
  height: 2.6rem;
  touch-action: manipulation;
}

.close-up .tools button.icon { width: 3.4rem }

.close-up .herd button {
  display: grid;
  flex: auto;
  place-content: center;
  gap: 0;
  padding-inline: 0.3rem;
  font-size: 0.85rem;
  line-height: 1.1;
}

.close-up .herd small { color: inherit }

/* Like the remark, the marks' words have a fixed height. */
.close-up .hollows {
  height: 3lh;
  margin: 0;
  color: inherit;
  line-height: 1.2;
  text-align: center;
}

/* A notice would cover the marks in a low window, so it goes over the panel. */
@media (orientation: landscape) {
  .close-up + .notices { left: calc(100% - var(--panel-width) + 0.6rem) }
}

@media (orientation: portrait) {
  .stage { grid-template: minmax(0, 1fr) auto / minmax(0, 1fr) }
  .close-up { width: auto }
}

dialog {
  width: min(34rem, 100vw - 1rem);
  max-width: none;
  padding: 1.6rem 1.7rem;
  border: 0;
  outline: 2px dashed #a82a36;
  outline-offset: -11px;
  color: var(--binding);
  background: var(--twill), var(--wool);
}

dialog::backdrop {
  background: rgb(40 20 22 / 0.6);
  backdrop-filter: none;
}

dialog h2 {
  outline: none;
  color: #a82a36;
  font-size: 1.6rem;
  font-variant: small-caps;
  letter-spacing: 0.04em;
  text-align: center;
}

dialog :is(footer, .confirm-buttons) {
  display: flex;
  flex-wrap: wrap;
  justify-content: center;
  gap: 0.5rem;
}

dialog small {
  display: block;
  color: #6b4c45;
}

.trail-list { width: min(56rem, 100vw - 1rem) }

.trails {
  padding: 0;
  list-style: none;
}

.trails li {
  display: grid;
  grid-template-columns: auto 1fr 15rem 15rem;
  align-items: center;
  gap: 0.3rem 0.7rem;
  margin-block: 0.4rem;
}

.trails button {
  display: block;
  align-self: stretch;
  padding: 0.2rem 0.5rem;
  border: 1px dashed #6b4c45;
  border-radius: var(--radius);
  line-height: 1.3;
  text-align: start;
  white-space: normal;
}

.trails button:hover,
.trails [aria-current="true"] {
  background: rgb(238 171 42 / 0.25);
}

.trails .swatch {
  width: 60px;
  height: 42px;
  outline: 1px dashed var(--binding);
}

.trails .under-way {
  color: #a82a36;
  font-weight: bold;
}

.best {
  display: flex;
  flex-wrap: wrap;
  align-items: center;
  gap: 0 0.4rem;
}

.rosettes {
  display: inline-flex;
  color: rgb(58 34 38 / 0.25);
}

.rosettes .earned { color: #c22f3d }
.rosettes .earned svg { fill: var(--gold) }

.arrival {
  width: min(78rem, 100vw - 1rem);
  text-align: center;
}

.arrival .rosettes {
  display: flex;
  justify-content: center;
}

.arrival .rosettes svg {
  width: 2.4rem;
  height: 2.4rem;
}

.arrival p { margin-block: -0.3rem }
.arrival h2 { margin-bottom: 0 }

.arrival .way {
  margin-block: 0 0.7rem;
  color: inherit;
  font-style: italic;
}

#sampler {
  display: block;
  max-width: 100%;
  max-height: max(100dvh - 24rem, 8rem);
  margin-inline: auto;
  box-shadow: 0 2px 6px rgb(40 20 10 / 0.4);
}

.confirm p {
  color: inherit;
  text-align: center;
}

.help { width: min(44rem, 100vw - 1rem) }
.help p { color: inherit }

.help kbd {
  color: #a82a36;
  font-size: 1rem;
  font-weight: bold;
}

.help li { margin-block: 0.25rem }

.help .shortcuts {
  display: grid;
  grid-template-columns: repeat(3, 1fr);
  gap: 0 1.5rem;
  font-size: 0.9rem;
}

/* Pack as last time takes its room from the remark, so that the cloth doesn't jump when it goes. */
@media (width < 1200px) {
  footer:has(.pack-again) .advice { display: none }
}

@media (820px <= width < 1000px) and (height >= 480px) {
  [role="status"] { font-size: 0.9rem }
}

/* Where there's no room beside a trail, its two ways go under it. */
@media (width < 760px) {
  .trails li {
    grid-template-columns: 60px 1fr calc(50% - 0.35rem);
    margin-block: 0.7rem;
  }

  .trails li > span,
  .trails button:first-of-type { grid-column: span 2 }
}

@media (width < 820px) and (height >= 480px) {
  main > header,
  main > footer {
    flex-wrap: wrap;
    gap: 0.3rem 0.6rem;
    padding-inline: 0.7rem;
    font-size: 0.9rem;
  }

  main > header hgroup {
    flex-basis: 100%;
    justify-content: space-between;
    gap: 0 0.4rem;
  }

  h1 { font-size: 1rem }
  .moves { flex: 1 }
  .tools { gap: 0.3rem }

  progress {
    order: 1;
    width: 100%;
  }

  main > header {
    padding-bottom: 0.2rem;
    background: none;
  }

  main > footer {
    justify-content: center;
    text-align: center;
  }

  [role="status"] {
    flex-basis: 100%;
    height: 3lh;
  }

  footer:has(.pack-again) [role="status"] { flex-basis: calc(100% - 12rem) }

  dialog { padding-inline: 1.2rem }
  .help .shortcuts { grid-template-columns: 1fr 1fr }
}

/* Where the row under the cloth is short of room, its buttons give way before the remark does. */
@media (width < 380px), (820px <= width < 920px) and (height >= 480px), (width < 760px) and (height < 480px) {
  main > footer .tools button { padding-inline: 0.5rem }
  main > footer .tools svg { display: none }
}

/* A phone on its side needs all the height it can get for the sky. */
@media (height < 480px) {
  main > header,
  main > footer {
    gap: 0.6rem;
    font-size: 0.8rem;
  }

  main > header { padding-block: 0.15rem 0.5rem }
  main > footer { padding-block: 0.5rem 0.15rem }
  h1 { font-size: 0.9rem }
  .close-up { align-content: safe end }

  .tools button {
    height: 1.8rem;
    min-height: 0;
    padding-block: 0;
  }
}

@media (height < 480px) and (width < 700px) {
  [role="status"] {
    height: 3lh;
    font-size: 0.7rem;
    line-height: 1.05;
  }
}
