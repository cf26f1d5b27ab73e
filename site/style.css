@import "stet/look";

@palette { color: #e9b13c }

:root {
  --font-heading: "Iowan Old Style", "Palatino Linotype", Palatino, Georgia, "Liberation Serif", serif;
  --radius: 10px;
  --cream: #fbf1dc;
  --gold: #ffd45e;
  --pink: #ff8fb2;
  --glass: rgb(14 18 40 / 0.78);
}

html, body { height: 100%; overflow: hidden; background: #141a30; }
main { position: fixed; inset: 0; color: var(--cream); background: none; }
canvas { position: absolute; inset: 0; width: 100%; height: 100%; }
h1, h2, h3 { font-family: var(--font-heading); font-weight: 500; }

button.primary {
  height: auto;
  padding: 0.75rem 1.5rem;
  border: none;
  border-radius: 2rem;
  background: var(--gold);
  color: #2a1c08;
  font-size: 1.05rem;
  font-weight: 600;
}

button.primary:hover { background: #ffe08c; }

/* The title, each dusk and the ending. */

.story {
  position: absolute;
  inset: 0 auto 0 0;
  display: flex;
  flex-direction: column;
  align-items: start;
  justify-content: safe center;
  gap: 1.15rem;
  width: min(44rem, 75%);
  padding: 2rem 9rem 2rem clamp(1.5rem, 5vw, 4.5rem);
  overflow-y: auto;
  background: linear-gradient(90deg, rgb(14 18 40 / 0.92), var(--glass) 72%, transparent);
  font-size: 1rem;
  animation: appear 0.6s;
}

.story > * { flex: none; margin: 0; }
.story h1 { font-size: clamp(2.2rem, min(6vw, 9vh), 4.4rem); line-height: 1; text-wrap: balance; }
.lead { font: italic 1.35rem / 1.35 var(--font-heading); }
.eyebrow { color: var(--gold); font-size: 0.8rem; letter-spacing: 0.16em; text-transform: uppercase; }

.cast { display: grid; gap: 0.6rem; padding: 0; list-style: none; }
.cast li { margin: 0; padding-left: 0.75rem; border-left: 4px solid; }
.cast em { color: var(--pink); }

.keys { display: grid; grid-template-columns: auto 1fr; gap: 0.55rem 1rem; font-size: 0.9rem; }
.keys dt { color: #c3c9dc; white-space: nowrap; }
.keys dd { margin: 0; }
.keys kbd { border: 1px solid #fff4; background: #fff2; color: var(--cream); }

dialog { background: #1a2040; color: var(--cream); }

@keyframes appear { from { opacity: 0; } }

@media (orientation: portrait) {
  .story {
    inset: auto 0 0;
    gap: 0.8rem;
    width: auto;
    max-height: 100%;
    padding: 4rem 1.25rem 1.5rem;
    background: linear-gradient(transparent, var(--glass) 4.5rem, rgb(14 18 40 / 0.95));
    font-size: 0.92rem;
  }

  .lead { font-size: 1.15rem; }
}
