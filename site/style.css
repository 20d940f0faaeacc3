@import "stet/look";

@palette { color: #a8481a; gray: warm }

:root {
  --radius: 14px;
  --font-sans: ui-rounded, "SF Pro Rounded", "Nunito", system-ui, sans-serif;
  --font-heading: "Cooper Black", Georgia, "Liberation Serif", serif;
  --ink: #54260f;
  --wall: #ffe3dc;
  --stripe: #fff5;
  --cloth: #a9dcd0;
  --daylight: 90%;
  --caption-height: 1.575rem;
}

@media (prefers-color-scheme: dark) {
  :root { --ink: #ffeeda; --wall: #3b2335; --stripe: #ffffff08; --cloth: #1d4447; --daylight: 16% }
}

/* The page */

main {
  display: grid;
  grid-template: auto minmax(14rem, 1fr) auto / minmax(0, 1fr);
  min-height: 100dvh;
  overflow: clip;
  color: var(--ink);
  background: repeating-linear-gradient(90deg, transparent 0 3rem, var(--stripe) 3rem 6rem) center;
  background-color: color-mix(in oklab, var(--wall), var(--weather, var(--wall)) var(--daylight));
  transition: background-color 1.5s;
}

main[data-weather="sand"] { --weather: #ffdf9e }
main[data-weather="ice"] { --weather: #dfe3ff }
main[data-weather="honey"] { --weather: #fff3bd }
main[data-weather="cloud"] { --weather: #a5d4ff }

main > header { padding: 1.75rem 1rem 0; text-align: center }
h1 { margin: 0; color: inherit; font-size: clamp(1.6rem, 4vw, 2.5rem); font-style: italic; font-weight: 700 }

/* The height is fixed, or the plate would jump whenever the caption changed. */
header p { height: var(--caption-height); margin: 0.4rem 0 0; font-size: 1.05rem; text-wrap: balance }
@media (width < 37.5rem) {
  :root { --caption-height: 3.15rem }
}

/* In a short window, the picture leaves just enough of the first screen for the box. */
@media (max-height: 26rem) {
  main { grid-template-rows: auto minmax(max(100dvh - 7rem - var(--caption-height), 6rem), 1fr) auto }
  main > header { padding-top: 0.5rem }
  h1 { font-size: 1.5rem }
  header p { margin-top: 0 }
}

.counter {
  display: grid;
  grid-template-columns: minmax(0, 50rem);
  justify-content: center;
  gap: 1rem;
  padding: 0.25rem 1rem 1.75rem;
}

.order { display: flex; flex-wrap: wrap; justify-content: center; gap: 0.5rem }
.order button { flex-grow: 1; height: 3.25rem }
.words { position: relative; flex: 100 1 18rem }
.words input { width: 100%; max-width: none; height: 3.25rem; padding: 0 3.75rem 0 1rem; font-size: 1.35rem; background: var(--card) }
.count { position: absolute; top: 50%; right: 1rem; translate: 0 -50%; color: var(--muted-foreground); pointer-events: none }

.tools { display: flex; flex-wrap: wrap; align-items: center; gap: 0.5rem }
.counter button:not(.primary) { color: inherit; background: color-mix(in srgb, var(--card) 60%, transparent) }
.counter button:not(.primary):enabled:hover { background: var(--card) }

.menu { display: flex; flex-wrap: wrap; align-items: center; justify-content: center; gap: 0.4rem }
.menu span { margin-right: 0.35rem; font: italic 700 1.1rem var(--font-heading) }
.menu button { padding-inline: 0.85rem; border-radius: 2rem }

.flavors { display: flex; gap: 0.5rem; margin-right: auto; padding-left: 4px }
.flavors input {
  appearance: none;
  width: 1.9rem;
  height: 1.9rem;
  margin: 0;
  border: 2px solid var(--rim);
  border-radius: 50%;
  background: linear-gradient(var(--sauce) 36%, var(--flesh) 38%);
  cursor: pointer;
}
.flavors input::before, .flavors input::after { content: none }
.flavors input:checked { box-shadow: 0 0 0 2px var(--cloth), 0 0 0 4px var(--ink) }
.flavors input:focus-visible { outline-offset: 5px }

/* A flavor is known by its colors, so it keeps them in high contrast. Its rings take the system's. */
@media (forced-colors: active) {
  .flavors input { forced-color-adjust: none; border-color: CanvasText }
  .flavors input:checked { box-shadow: 0 0 0 2px Canvas, 0 0 0 5px CanvasText }
  .flavors input:focus-visible { outline-color: CanvasText; outline-offset: 7px }
}

/* The table */

/* With no height of its own, the picture takes whatever room the rest of the page leaves. It
   overflows, so that the tablecloth runs under the controls and letters can be carried anywhere. */
.stage { width: 100%; height: 0; min-height: 100%; overflow: visible; user-select: none; -webkit-user-select: none; touch-action: none }
.served { cursor: grab }
.holding, .holding .served { cursor: grabbing }
.tablecloth { fill: var(--cloth) }
.dish-shadow { fill: #0a3b3a30 }
.dish-edge { fill: #d5dce6 }
.stand > :not(:first-child) .dish-edge { fill: #c2cddd }
.dish { fill: #fff }
.dish-trim { fill: none; stroke: #6f9fd8; stroke-width: 4; stroke-dasharray: 0 11; stroke-linecap: round }
.dish-slope { fill: #e3e8f0 }
.dish-well { fill: #f8f9fc }
.post { fill: #dbe3ef; stroke: #a9b8cf; stroke-width: 3; stroke-linejoin: round }
.post .gleam { fill: none; stroke: #fff; stroke-width: 4; stroke-linecap: round }
.shadows { fill: #dfdce2 }

/* The letters */

[data-flavor="caramel"] { --rim: #d98c22; --flesh: #fbc94f; --glow: #ffe08a; --sauce: #b4550f }
[data-flavor="berry"] { --rim: #cf436f; --flesh: #ff8fae; --glow: #ffb9cc; --sauce: #cf1f4b }
[data-flavor="plum"] { --rim: #7546b3; --flesh: #b48cec; --glow: #d2b8f8; --sauce: #56208a }
[data-flavor="matcha"] { --rim: #5c8a2c; --flesh: #a3cc5e; --glow: #c5e38c; --sauce: #fffaea }

.letter path { fill: none; stroke-linecap: round; stroke-linejoin: round; transition: stroke 1s, opacity 1s }
.letter .rim { stroke: var(--rim) }
.letter .flesh { stroke: var(--flesh); translate: -0.6px -1.2px }
.letter .glow { stroke: var(--glow); stroke-opacity: 0.7; translate: -2px -2.6px }
.letter .sauce { stroke: var(--sauce); translate: 0 -6px }
.letter .drips { stroke: var(--sauce) }
.letter .shine { stroke: #fff; stroke-opacity: 0.8; translate: -4px -5px }
.letter.dollop .glow { fill: var(--glow); stroke-opacity: 1 }
.letter text { fill: #3d1a08; font-size: 50px; font-weight: 700; text-anchor: middle; dominant-baseline: central }
.cherry circle { fill: #e02443; stroke: #a3102c; stroke-width: 2 }
.cherry .stalk { stroke: #5d7a24; stroke-width: 3 }
.cherry .gleam { stroke: #fffc; stroke-width: 3.5 }

/* The materials */

[data-material="sand"] { --rim: #a87840; --flesh: #dfb97f; --glow: #e6c591; --sauce: transparent }
[data-material="sand"] .rim { stroke-width: 24; stroke-dasharray: 7 6; stroke-linecap: square }
[data-material="sand"] .flesh { stroke-width: 19.5; stroke-dasharray: 7 6; stroke-linecap: square }
[data-material="sand"] :is(.glow, .shine) { opacity: 0 }
.letter .cracks { stroke: #96683a; stroke-width: 12; stroke-dasharray: 0 23 1.4 41 1 17; stroke-linecap: butt; translate: 4px 4px }
.letter .grains { stroke: #a87840; stroke-width: 2.6; stroke-dasharray: 0 13 0 24 0 8 0 31; translate: -4px 3px }
.letter .grains.pale { stroke: #fbeccd; stroke-dasharray: 0 19 0 9 0 27; stroke-dashoffset: 5; translate: 3px -5px }
.crumbs { fill: #d9ae70; stroke: #a87840; stroke-width: 0.8 }

[data-material="ice"] { --rim: #4f9fd6; --flesh: #a6dcf7; --glow: #e0f6ff; --sauce: #fff }
[data-material="ice"] :is(.rim, .flesh, .glow) { stroke-linecap: square }

[data-material="honey"] { --rim: #b45f06; --flesh: #f09a0c; --glow: #ffc933; --sauce: transparent }
.shadows [data-material="honey"] { fill: #f6b02c; stroke: #f6b02c; stroke-width: 14; transition: 2s; transition-property: fill, stroke-width }

[data-material="cloud"] { --rim: #8ba6d6; --flesh: #eef4ff; --glow: #fff; --sauce: transparent }
[data-material="cloud"] :is(.rim, .flesh, .glow) { stroke-dasharray: 0 17 0 14 0 20 }
[data-material="cloud"] .rim { stroke-width: 33 }
[data-material="cloud"] .flesh { stroke-width: 28.5 }
[data-material="cloud"] .glow { stroke-width: 21; stroke-opacity: 1 }
[data-material="cloud"] .shine { opacity: 0 }

[data-material="dough"] { --rim: #bfa071; --flesh: #ecd9b4; --glow: #f0e0c0; --sauce: transparent }
[data-material="dough"] .shine { opacity: 0 }
.letter .flour { stroke: #fff; stroke-opacity: 0.22; stroke-width: 16; stroke-dasharray: 9 21 2 12 15 26; translate: -1px -3px }
.letter .flour.specks { stroke-opacity: 0.95; stroke-width: 2.8; stroke-dasharray: 0 9 0 17 0 6 0 21; translate: -4px -6px }
.letter .flour.fine { stroke-width: 2; stroke-dasharray: 0 14 0 5 0 11; stroke-dashoffset: 4; translate: 3px 1px }

/* The scenery, which waits out of sight behind the tablecloth */

.scenery { translate: 0 220px; transition: translate 1.2s cubic-bezier(0.2, 0.8, 0.3, 1); stroke-linecap: round; stroke-linejoin: round }
.scenery.raised { translate: 0 1px }
.sun { fill: #ff9a4d }
.cactus { fill: none; stroke: #5fa06a; stroke-width: 21 }
.dunes .far { fill: #f7c27d }
.dunes .near { fill: #eba765 }
.drifts .far { fill: #c5cdf5 }
.drifts .near { fill: #fff }
.fir { fill: #7aa9b8; stroke: #7aa9b8; stroke-width: 6 }
.meadow .far { fill: #d3e69a }
.meadow .near { fill: #a9d17e }
.bee { fill: #ffc933; stroke: #7a4a1c; stroke-width: 4 }
.bee .wing { fill: #fff; stroke-width: 2 }
.bee .trail { fill: none; stroke: #c79a4e; stroke-width: 2.5; stroke-dasharray: 4 9 }
.sky { fill: #fffb }

@media (prefers-reduced-motion: reduce) {
  .scenery { transition: none }
}
