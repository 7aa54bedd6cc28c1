@import "stet/look";

@palette { color: #a8502a; gray: warm }

:root {
  --serif: "Iowan Old Style", "Palatino Linotype", Palatino, Georgia, "Liberation Serif", serif;
  --font-sans: var(--serif);
  --font-heading: var(--serif);
  --font-size: 1rem;
  --night: #211815;
  --sand: #ecd0a4;
  --gold: #e9b85c;
  --paper: #f7eedb;
  --rule: #d9c7a4;
  color-scheme: dark;
}

html, body { background: var(--night) }

/* The enclosure is as large as the window allows, with the notebook beside it. */
main {
  display: grid;
  grid-template: auto 1fr / minmax(0, max(38rem, calc((100dvh - 14.5rem) * 1.6))) 22.5rem;
  gap: 0.75rem 1.5rem;
  justify-content: center;
  min-height: 100dvh;
  padding: 1.25rem 1.5rem;
  background: radial-gradient(120% 90% at 25% 0, #45302a, var(--night) 70%);
  color: var(--sand);
}

main > header {
  display: flex;
  flex-wrap: wrap;
  align-items: center;
  justify-content: space-between;
  gap: 0.25rem 1rem;
}
h1 { margin: 0; font-size: 2rem; font-style: italic; font-weight: 400; letter-spacing: 0 }

/* The trust meter. */
.trust { display: flex; align-items: center; gap: 0.75rem; margin: 0; font-style: italic }
.rattle { display: flex; align-items: center; gap: 2px }
.rattle i {
  width: 15px;
  height: 26px;
  border: 1px solid #ecd0a466;
  border-radius: 5px 10px 10px 5px;
  transition: background-color 1s;
}
.rattle i:nth-child(n + 3) { height: 23px }
.rattle i:nth-child(5) { height: 19px }
.rattle i:nth-child(6) { height: 14px }
.rattle .earned { background-color: var(--gold); box-shadow: inset -3px -2px 4px #7a452699 }

/* The enclosure, in its wooden frame. */
.stage { grid-row: 2; outline: none }

.enclosure {
  padding: 10px;
  border-radius: 12px;
  background: linear-gradient(140deg, #8d6442, #583a26 55%, #3f291b);
  box-shadow: inset 0 1px 0 #ffffff38, 0 18px 40px #0008;
}

.enclosure canvas {
  display: block;
  width: 100%;
  aspect-ratio: 8 / 5;
  border-radius: 4px;
  outline: none;
}
.enclosure .reading { cursor: zoom-in }
.enclosure .tending { cursor: grab; touch-action: none }
.enclosure .tending.zoomed { touch-action: pinch-zoom }
.enclosure .tending:active { cursor: grabbing }

/* The captions and controls under it. */
.bar {
  display: flex;
  flex-wrap: wrap;
  align-items: start;
  gap: 0.75rem 1.25rem;
  padding: 1rem 0.5rem 0;
}
.bar button { border-color: #ecd0a440; background: #ecd0a412; color: var(--sand) }
.bar button:hover { background: #ecd0a428 }
.caption { flex: 1 1 18rem; min-height: 5rem }
.caption h2 { margin: 0; color: #fff3de; font-size: 1.25rem; font-weight: 400 }
.caption small { margin-left: 0.4rem; color: #c2a583; font-size: 0.9rem; font-style: italic }
.caption p { margin: 0.15rem 0 0 }

.bar button[aria-pressed=true] { background: var(--sand); color: var(--night) }
.transport { flex: 1 0 100% }
.transport input { flex: 1 1 14rem; width: auto; accent-color: var(--gold) }
.replay .caption { flex-basis: 13rem; min-height: 0 }
.gauges {
  display: grid;
  flex: 0 1 22rem;
  grid-template-columns: repeat(4, 1fr);
  gap: 1rem;
  margin: 0;
}
.gauges dt { color: #c2a583; font-size: 0.9rem; font-style: italic }
.gauges dd { margin: 0; white-space: nowrap }
.gauges :is(i, b) { display: block; height: 4px; border-radius: 2px; background: #ecd0a428 }
.gauges i b { background: var(--gold) }

/* The notebook. */
.notebook {
  display: flex;
  flex-direction: column;
  grid-area: 1 / 2 / 3;
  height: calc(100dvh - 2.5rem);
  min-height: 30rem;
  border-radius: 4px 12px 12px 4px;
  background: linear-gradient(90deg, #00000022, transparent 14px), var(--paper);
  box-shadow: 0 18px 40px #0008;
  outline: none;
  color: #35261c;
}

.notebook [role=tablist] { flex: none; margin: 0.5rem 1.5rem 0 }
.notebook [role=tabpanel] {
  display: flex;
  flex: 1;
  flex-direction: column;
  gap: 0.75rem;
  margin: 0;
  padding: 1rem 1.5rem 1.25rem;
  overflow-y: auto;
}
.notebook [role=tabpanel] > * { flex: none }
.notebook :is(h2, h3, p, ul) { margin: 0 }
.notebook h2 { font-size: 1.6rem; font-style: italic; font-weight: 400 }
.notebook :is(h3, legend) { font-size: 1rem; font-weight: 700 }
.notebook p { line-height: 1.35 }
.notebook ul { display: grid; gap: 0.75rem; padding: 0; list-style: none }
.notebook li { margin: 0 }
.notebook button.primary { width: 100%; min-height: 2.75rem }
.notebook textarea {
  min-height: 4rem;
  border-color: var(--rule);
  background: #fffaf0;
  font-style: italic;
}

/* What's written in the notebook. */
.sky { display: flex; flex-wrap: wrap; gap: 0 0.6rem; color: #6d5843; font-size: 0.92rem }
.sky span { display: inline-flex; align-items: center; gap: 0.25rem }
.moon {
  width: 0.85rem;
  height: 0.85rem;
  border: 1px solid;
  border-radius: 50%;
  background: #fffdf5;
}
.moon-dark { background: currentColor }
.moon-half { background: linear-gradient(90deg, currentColor 50%, #fffdf5 50%) }

.guesses { display: grid; grid-template-columns: 1fr 1fr; gap: 0.5rem }
.guesses label {
  width: auto;
  padding: 0.6rem 0.7rem;
  border: 1px solid var(--rule);
  border-radius: 8px;
  cursor: pointer;
}
.guesses label:last-child { grid-column: 1 / -1 }
.guesses label:has(:checked) { border-color: var(--primary); background: #fffaf0 }

.written { padding: 0.6rem 0.8rem; border-radius: 8px; background: #ecdfc3 }
.notebook .stock { gap: 0 }
.stock li {
  display: flex;
  align-items: center;
  gap: 0.75rem;
  padding: 0.25rem 0;
  border-bottom: 1px solid var(--rule);
  line-height: 1.2;
}
.stock li > svg { width: 1.5rem; height: 1.5rem; color: var(--primary); stroke-width: 1.5 }
.stock div { flex: 1 }
.keep { margin-top: auto }
.stock small, .keep small { display: block; color: #6d5843; font-size: 0.88rem }
.stock button { min-width: 5rem; border-color: var(--rule); background: #fffaf0 }

/* The skins are laid out in a dark tray. */
.notebook .skins {
  grid-template-columns: repeat(auto-fill, minmax(7.5rem, 1fr));
  gap: 0.5rem;
  max-height: 18.5rem;
  padding: 0.5rem 0.75rem 0.75rem;
  overflow-y: auto;
  border: 4px solid #7b5433;
  border-radius: 8px;
  background: #35261c;
  color: var(--sand);
  line-height: 1.2;
  text-align: center;
}
.skins :is(canvas, small) { display: block; width: 100% }
.skins b { font-weight: 400 }
.skins small { color: #c2a583; font-size: 0.88rem; font-style: italic }

.notebook .journal { gap: 0 }
.journal li { position: relative; padding: 0.7rem 0; border-bottom: 1px solid var(--rule) }
.journal .sky span:first-child { color: #35261c; font-weight: 700 }
.journal :is(q, .verdict) { display: block; padding-right: 2.75rem }
.journal q { font-style: italic; overflow-wrap: anywhere; white-space: pre-line }
.journal button {
  position: absolute;
  right: 0;
  bottom: 0.7rem;
  border-radius: 50%;
  background: #ecdfc3;
}
.journal .playing button { background: var(--primary); color: white }
.verdict { color: #96401f }
.verdict.right { color: #41602a }
.verdict.sealed { color: #6d5843; font-size: 0.92rem }

.guide li { display: grid; grid-template-columns: 6rem 1fr; align-items: start; gap: 0.85rem }
.guide p { font-size: 0.92rem; line-height: 1.25 }
.specimen { width: 6rem; height: 6rem; border-radius: 8px; box-shadow: 0 1px 3px #0004 }

/* On a narrow screen, the notebook goes below. */
@media (width < 60rem) {
  main { display: flex; flex-direction: column; justify-content: start; padding: 0.75rem 0.5rem }
  h1 { font-size: 1.5rem }
  .enclosure { padding: 5px; border-radius: 8px }
  .transport input { flex-basis: calc(100% - 4rem) }
  .notebook { height: auto; min-height: 0 }
}

/*
 * A swipe on the sand rakes it, so the whole enclosure fits the screen and leaves a strip to scroll
 * by, either beside it or else above or below. A finger needs 44px, and the browser may take one
 * that's 16px away to mean the sand.
 */
@media (any-pointer: coarse), (height < 30rem) {
  .enclosure {
    --strip: 60px;
    max-width: max(
      min(100vw - 2 * var(--strip), (100svh - 1.5rem) * 1.6),
      (100svh - 2 * var(--strip)) * 1.6
    );
    margin-inline: auto;
  }
  .enclosure canvas { scroll-margin: 12px }
}
