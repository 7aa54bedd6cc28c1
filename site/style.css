@import "stet/look";

@palette { color: #a8502a; gray: warm }

:root {
  --serif: "Iowan Old Style", "Palatino Linotype", Palatino, Georgia, "Liberation Serif", serif;
  --font-sans: var(--serif);
  --font-heading: var(--serif);
  --font-size: 1rem;
  --night: #211815;
  --sand: #ecd0a4;
  --gold: #e9b85c;
  --paper: #f7eedb;
  --rule: #d9c7a4;
  color-scheme: dark;
}

html, body { background: var(--night) }

/* The enclosure is as large as the window allows, with the notebook beside it. */
main {
  display: grid;
  grid-template: auto 1fr / minmax(0, max(38rem, calc((100dvh - 14rem) * 1.6))) 22.5rem;
  gap: 0.75rem 1.5rem;
  justify-content: center;
  min-height: 100dvh;
  padding: 1.25rem 1.5rem;
  background: radial-gradient(120% 90% at 25% 0, #45302a, var(--night) 70%);
  color: var(--sand);
}

main > header { display: flex; flex-wrap: wrap; align-items: center; justify-content: space-between; gap: 0.25rem 1rem }
h1 { margin: 0; font-size: 2rem; font-style: italic; font-weight: 400; letter-spacing: 0 }

.stage { grid-row: 2 }

.enclosure {
  padding: 10px;
  border-radius: 12px;
  background: linear-gradient(140deg, #8d6442, #583a26 55%, #3f291b);
  box-shadow: inset 0 1px 0 #ffffff38, 0 18px 40px #0008;
}

.enclosure canvas { display: block; width: 100%; aspect-ratio: 8 / 5; border-radius: 4px; cursor: zoom-in }

.bar { display: flex; flex-wrap: wrap; align-items: start; gap: 0.75rem 1.25rem; padding: 1rem 0.5rem 0 }
.bar button { border-color: #ecd0a440; background: #ecd0a412; color: var(--sand) }
.bar button:hover { background: #ecd0a428 }
.caption { flex: 1 1 18rem; min-height: 5rem }
.caption h2 { margin: 0; color: #fff3de; font-size: 1.25rem; font-weight: 400 }
.caption small { margin-left: 0.4rem; color: #c2a583; font-size: 0.9rem; font-style: italic }
.caption p { margin: 0.15rem 0 0 }

.notebook {
  display: flex;
  flex-direction: column;
  grid-area: 1 / 2 / 3;
  height: calc(100dvh - 2.5rem);
  min-height: 30rem;
  border-radius: 4px 12px 12px 4px;
  background: linear-gradient(90deg, #00000022, transparent 14px), var(--paper);
  box-shadow: 0 18px 40px #0008;
  color: #35261c;
}

@media (width < 60rem) {
  main { display: flex; flex-direction: column; justify-content: start; padding: 0.75rem 0.5rem }
  h1 { font-size: 1.5rem }
  .enclosure { padding: 5px; border-radius: 8px }
  .notebook { height: auto; min-height: 0 }
}
