.story { display: grid; grid-template-columns: minmax(0, 1fr); gap: 0.7rem }

h3 { margin: 0; font-size: 1rem }
p { margin: 0; font-size: 0.88rem; line-height: 1.4 }

.turn {
  display: grid;
  gap: 0.35rem;
  padding: 0.7rem 0.85rem;
  border-radius: 12px;
  background: light-dark(#fbe3ae, #463a1b);
}

.turn button { background: light-dark(#fff6df, #5e4f27) }
.turn.quiet { background: light-dark(#eee4d0, #282c28) }

header { display: flex; align-items: baseline; justify-content: space-between; font-size: 0.85rem }

.track { position: relative }

.care-marks { display: flex; height: 0.65rem }
.care-marks i { position: relative; flex: 1 }

/* A small arrow stands at the start of each week in which the care changed. */
.care-marks .changed::before {
  content: "";
  position: absolute;
  top: 2px;
  left: -5px;
  border: 5px solid transparent;
  border-top: 7px solid #d9822b;
}

.chapters {
  display: flex;
  overflow: hidden;
  height: 1.7rem;
  border-radius: 6px;
  color: #22261f;
  font: 600 0.72rem / 1.7rem var(--font-sans);
  text-align: center;
}

.chapters span { overflow: hidden; background-color: #e3dac6; box-shadow: inset -1px 0 var(--paper) }
.chapters .counted { background-color: hsl(var(--hue) 48% 76%) }
.chapters .irregular { background-image: repeating-linear-gradient(135deg, #b9ae98 0 2px, transparent 2px 6px) }

/* The slider lies over the chapters, and its thumb stops at the middle of each week. */
input {
  --half-week: calc(50% / var(--weeks));
  --start: var(--half-week);
  position: absolute;
  bottom: -0.2rem;
  left: calc(var(--start) - 4px);
  width: calc(100% - var(--start) - var(--half-week) + 8px);
  min-width: 0;
  height: 2.1rem;
  margin: 0;
  appearance: none;
  border-radius: 0;
  background: none;
  cursor: ew-resize;
}

/* Week 0 has no chapter, so while it's shown the thumb stands at the start of the track. */
.at-potting { --start: 0px }

input::-webkit-slider-runnable-track { height: 2.1rem; background: none }
input::-moz-range-track { background: none }

input::-webkit-slider-thumb {
  width: 8px;
  height: 2.1rem;
  margin: 0;
  appearance: none;
  box-shadow: none;
  border: 1px solid #fffaf0;
  border-radius: 4px;
  background: #24523f;
}

input::-moz-range-thumb {
  box-sizing: border-box;
  width: 8px;
  height: 2.1rem;
  border: 1px solid #fffaf0;
  border-radius: 4px;
  background: #24523f;
}

.diary { overflow-y: auto; max-height: 8.2rem; margin: 0; padding: 0 2px; font-size: 0.85rem }
.diary li { display: grid; grid-template-columns: 4.3rem 1fr; align-items: baseline; justify-items: start; margin: 0.15rem 0 }
.diary .care span { color: light-dark(#96500a, #f0b46e) }
