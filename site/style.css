@import "stet/look";

@palette { color: #ffc857; gray: cool }

:root {
  --abyss: #04101b;
  --hull: #081a29;
  --seam: #1c3a50;
  --text: #e8f4fb;
  --dim: #9db8ca;
  --guess: #ffc857;
  --truth: #6dffa8;
  --coral: #ff8a73;
  --font-heading: "Iowan Old Style", "Palatino Linotype", Palatino, Georgia, serif;
  --font-sans: -apple-system, "Segoe UI", Roboto, Arial, sans-serif;
  --font-size: 15px;
  --radius: 10px;
}

/* The look's grays are replaced by deep-sea blues. */
.dark {
  --background: var(--abyss);
  --foreground: var(--text);
  --card: var(--hull);
  --popover: var(--hull);
  --muted: #0d2436;
  --secondary: #123047;
  --accent: #173a55;
  --muted-foreground: var(--dim);
  --primary-text: var(--guess);
  --border: var(--seam);
}

html { background: var(--abyss) }
h1, h2 { font-family: var(--font-heading); font-weight: 600; letter-spacing: -0.01em }
h1, h2, h3, p { margin: 0 }

/* The cockpit fills the window: a heading, the view outside, and a console. */

.cockpit {
  display: grid;
  grid-template: max-content minmax(11rem, 1fr) auto / minmax(0, 1fr);
  height: 100dvh;
  --gutter: max(1rem, 2.5vw, 50vw - 37rem);
}

.stage {
  width: 100%;
  height: 100%;
  cursor: ew-resize;
  touch-action: none;
  user-select: none;
}

.console {
  display: grid;
  grid-template-columns: minmax(12rem, 5fr) minmax(0, 7fr) minmax(12.5rem, 5fr);
  align-items: center;
  justify-content: center;
  gap: 0.75rem clamp(1rem, 3.5vw, 3rem);
  min-height: 9.5rem;
  padding: 0.75rem var(--gutter);
  border-top: 1px solid var(--seam);
  background: linear-gradient(var(--hull), var(--abyss));
}

/* A notice heads the page. During a dive it floats instead, so that the water doesn't move. */

.notices { display: grid; gap: 0.25rem; width: 100%; max-width: 30rem; margin: 0.5rem auto; padding-inline: 0.5rem }
.notices:has(+ .dive) { position: fixed; inset: 3.25rem 0 auto; z-index: 1; pointer-events: none }
.notices button { flex: none; pointer-events: auto }

.notices > * {
  display: flex;
  align-items: center;
  justify-content: space-between;
  gap: 0.5rem;
  padding: 0.25rem 0.25rem 0.25rem 0.75rem;
  border: 1px solid var(--coral);
  border-radius: var(--radius);
  background: var(--hull);
  font-size: 0.85rem;
  line-height: 1.2;
}

/* The opening screen */

main:has(> .opening, > .practice) { display: flex; flex-direction: column; height: 100dvh }
.opening, .practice { min-height: 0 }
.opening hgroup { padding: clamp(1rem, 4vh, 2.5rem) 1rem clamp(0.75rem, 3vh, 1.5rem); text-align: center }
.opening h1 { font-size: clamp(1.7rem, min(6vw, 8vh), 3.6rem); line-height: 1.1 }
.opening h1 em { color: var(--coral) }
.opening hgroup p { margin-top: 0.5rem; color: var(--dim); font-size: clamp(0.95rem, 2vw, 1.15rem) }
.opening .stage { mask-image: linear-gradient(transparent, #000 2.5rem) }

.opening .console { grid-template-columns: minmax(0, 54rem) auto }

.steps { display: flex; gap: 2rem; margin: 0; padding: 0; list-style: none; counter-reset: step }
.steps li { flex: 1; max-width: 16rem; margin: 0; color: var(--dim); counter-increment: step }
.steps b { display: block; color: var(--text); font-size: 1.05rem }
.steps b::before { content: counter(step); margin-right: 0.5em; color: var(--guess) }

.choices { display: flex; flex-direction: column; gap: 0.5rem }
.choices .row { flex-wrap: nowrap }
.choices .row button { flex: 1 }

/* A sighting */

.bar {
  display: flex;
  align-items: center;
  gap: 1.25rem;
  height: 3.25rem;
  padding: 0 1.25rem;
  border-bottom: 1px solid var(--seam);
}

.bar h1 { font-size: 1.15rem; white-space: nowrap }

.prompt h2 { font-size: 1.6rem; line-height: 1.2 }
.prompt p { min-height: 2lh; margin-top: 0.25rem; color: var(--dim) }

.look { position: relative; outline: none }
.fuse { position: absolute; top: -2px; left: 50%; height: 3px; translate: -50%; background: var(--guess) }

.rail { width: 100%; fill: none; stroke-linecap: round }
.rail .track, .rail .tick { stroke: #2c506b; stroke-width: 0.35 }
.rail .stops { stroke: var(--text); stroke-width: 0.55 }
.rail .covered { stroke: var(--guess); stroke-width: 1.2; stroke-linecap: butt }
.rail .camera { fill: var(--guess) }
.rail .beam { opacity: 0.14 }

.dials { display: flex; justify-content: end; gap: 1.5rem; margin: 0 }
.dials div { min-width: 5.5rem }
.dials dt { color: var(--dim); font-size: 0.85rem }
.dials dd { margin: 0; font-size: 1.75rem; font-variant-numeric: tabular-nums; line-height: 1.2 }

.guess { color: var(--dim); text-align: center }
.guess strong { color: var(--guess); font-size: 2rem; font-variant-numeric: tabular-nums }
.guess input { width: 100%; accent-color: var(--guess) }

.console > button { place-self: center end }
.console button { margin: 0; white-space: nowrap }
.console .primary { min-width: 11rem; min-height: 3rem; font-size: 1.05rem; font-weight: 600 }

/* "Skip" lies on a corner of the console, which keeps room for it while the dive has skips. */

.dive { --skip-width: 7rem }
.dive > .console, .skip { grid-area: 3 / 1 }
.skip { position: relative; place-self: end; width: var(--skip-width); min-height: 2.25rem; margin: 0.75rem var(--gutter); padding: 0; white-space: nowrap }

@media (width >= 52rem) and (height >= 32rem) {
  .has-skips :is(.dials, .sizing > button) { margin-bottom: 2.5rem }
}

/* The truth */

.truth, .trying { grid-template-columns: minmax(19rem, 6fr) minmax(0, 6fr) minmax(12.5rem, 4fr); padding-block: 0.375rem }
.truth .prompt p { min-height: 0; line-height: 1.3 }
.truth .lesson { color: var(--text); font-size: 0.85rem }
.prompt b { white-space: nowrap }
.real { color: var(--truth) }
.guessed { color: var(--guess) }
.grade-spot_on, .grade-good { color: var(--truth) }
.grade-off, .grade-fooled { color: var(--coral) }

.from-above { width: 100%; max-height: 7.75rem; overflow: visible; font-size: 13px }
.from-above text { fill: currentColor; text-anchor: middle }
.from-above > text { fill: var(--dim); font-size: 11px }
.from-above .wedge { fill: rgb(120 190 235 / 0.1) }
.from-above .submarine { fill: var(--text) }
.from-above .hatch { fill: var(--seam) }
.from-above :is(.real, .guessed) path { stroke: currentColor; stroke-width: 4; stroke-linecap: round }

.onward { display: grid; justify-items: end; gap: 0.4rem; color: var(--dim); line-height: 1.3; text-align: end }
.onward button { min-width: 11rem }

.pips { display: flex; gap: 0.4rem; margin: 0; padding: 0; list-style: none }
.pips li { width: 0.7rem; height: 0.7rem; margin: 0; border: 2px solid #3a607d; border-radius: 50% }
.pips [aria-current] { border-color: var(--text) }
.pips :is(.grade-spot_on, .grade-good) { border-color: currentColor; background: currentColor }
.pips :is(.grade-off, .grade-fooled) { border-color: currentColor; border-radius: 2px }

/* Practice */

.tally { color: var(--dim); white-space: nowrap }
.practice > .bar { flex-wrap: wrap; row-gap: 0; height: auto; min-height: 3.25rem }
.settings { display: flex; gap: 1.25rem; margin-inline-start: auto }
.settings label { display: flex; align-items: center; gap: 0.5rem; margin: 0; color: var(--dim) }
.settings select { width: auto; color: var(--text) }
.settings input { margin: 0 }
.consoles { outline: none }
.trying .prompt p { min-height: 0; line-height: 1.3 }
.trying .rule { color: var(--text) }
.trying .how { font-size: 0.85rem }
.trying .sway { white-space: nowrap; font-variant-numeric: tabular-nums }

/* The log */

.brand { display: block; font: 600 1.15rem var(--font-heading); white-space: nowrap }
.brand em { color: var(--coral) }
.bar > button:last-child { margin-inline-start: auto }
.log-bar { flex-wrap: wrap; justify-content: space-between; row-gap: 0.4rem; height: auto; min-height: 3.25rem; padding-block: 0.4rem }

.log { display: grid; gap: 1.25rem; grid-template-columns: minmax(0, 1fr); max-width: 72rem; margin: 0 auto; padding: 2rem 1.25rem 3rem }
.log hgroup { display: grid; justify-items: center; gap: 0.5rem; margin-bottom: 0.5rem; text-align: center }
.log hgroup p { max-width: 40rem; margin: 0; color: var(--dim) }
.log h1 { outline: none; font-size: clamp(1.7rem, 4.5vw, 2.8rem); line-height: 1.15 }
.log h1 em { color: var(--truth); font-style: normal; white-space: nowrap }
.log .eyebrow { font-size: 0.8rem; letter-spacing: 0.12em; text-transform: uppercase }

.leans, .workings { width: 100%; max-width: 42rem; margin: 0 auto }
.leans { display: grid; gap: 0.5rem; margin-top: -0.5rem; font-size: 1.1rem }
.leans > p { color: var(--dim); text-align: center }

.lean {
  display: flex;
  flex-wrap: wrap;
  align-items: center;
  justify-content: space-between;
  gap: 0.5rem 1rem;
  padding: 0.6rem 1rem;
  border: 1px solid var(--seam);
  border-radius: 14px;
  background: var(--hull);
}

.workings { border: 0; color: var(--dim) }
.workings summary { width: fit-content; margin-inline: auto; padding-block: 0.25rem }
.workings p { margin-top: 0.5rem }

.bands, .ranges { display: grid; grid-template-columns: repeat(3, minmax(0, 1fr)); gap: 1rem; margin: 0 }

.band { padding: 1rem; border: 1px solid var(--seam); border-radius: 14px; background: var(--hull) }
.band.needed { border-color: var(--truth) }
.band header { display: flex; align-items: center; justify-content: space-between; gap: 0.5rem }
.band h2 { font-size: 1.25rem }
.band .badge { background: var(--truth); color: var(--abyss) }
.band p { margin: 0.15rem 0 0.75rem; color: var(--dim) }
.band b { color: var(--text) }
.band svg { display: block; width: 100% }
.band text { fill: var(--dim); font-size: 12px; text-anchor: middle }
.band .scale text { text-anchor: end }
.band .axis { stroke: var(--seam) }
.band .good-zone { fill: var(--truth); opacity: 0.1 }
.band circle { fill: var(--hull); stroke: var(--coral); stroke-width: 2 }
.band circle.good { fill: var(--truth); stroke: var(--hull); stroke-width: 1 }

.log > section h2 { font-size: 1.5rem }
.by-distance { display: grid; grid-template-columns: 11rem 1fr; align-items: center; gap: 0.75rem; padding: 0.75rem 0 }
.ranges div { padding-inline-start: 1rem; border-inline-start: 2px solid var(--seam) }
.ranges dt { color: var(--dim) }
.ranges dd { margin: 0; font-size: 1.15rem; font-weight: 600 }

.record { container-type: inline-size; display: grid; grid-template-columns: minmax(0, 1fr); gap: 0.75rem; margin-top: 1rem }
.record > header, .log > footer { display: flex; align-items: center; justify-content: space-between; gap: 1rem }
.record select { width: auto }
.skipped { margin-top: -0.5rem; color: var(--dim) }
.portrait { overflow-x: auto; border: 1px solid var(--seam); border-radius: 14px }
.portrait canvas { display: block; width: 100%; min-width: 66rem; height: 16.5rem }
.record tr { --row-background: var(--abyss) }
.record th { background: var(--abyss) }
.log > footer { color: var(--dim) }

/* The hint shows just when the portrait is wider than the inside of its frame. */
.scroll-hint { display: none; align-items: center; justify-content: end; gap: 0.4rem; margin-top: -0.4rem; color: var(--dim); font-size: 0.85rem }
@container (width < calc(66rem + 2px)) { .scroll-hint { display: flex } }

/* At this width the table's rows become cards. Each has its number, distance and miss on one line,
   and its three lengths on another. */

@media (width <= 48rem) {
  .record tbody tr { display: flex; flex-wrap: wrap; gap: 0 0.6rem; padding: 0.4rem 0; font-size: clamp(0.8rem, 3.7vw, var(--font-size)) }
  .record tbody tr::after { content: ""; order: 1; width: 100% }
  .record td, .record td::before { all: unset; white-space: nowrap }
  .record td:first-child { font-weight: 600 }
  .record td.distance::after { content: " away" }
  .record td.miss { margin-inline-start: auto }
  .record td.length { order: 2 }
  .record td.length::before { content: attr(data-label) " "; color: var(--dim); font-size: 0.9em }
}

/* Narrow windows */

@media (width < 70rem) { .from-above, .from-above > text { font-size: 17px } }

@media (width < 52rem) {
  .console { grid-template-columns: minmax(0, 1fr) auto; align-content: space-between; height: 15.5rem; gap: 0.25rem 1rem }
  .console > * { grid-column: 1 / -1 }
  .prompt h2 { font-size: 1.35rem }
  .console > button { width: 100% }
  .onward { display: flex }
  .onward .primary { flex: 1 }
  .onward button:not(.primary) { min-width: 0; height: auto }
  .rail { max-height: 5rem }
  .dials { justify-content: center; text-align: center }
  .guess strong { font-size: 1.6rem; line-height: 1.2 }
  .truth { grid-template-rows: auto minmax(0, 1fr) auto }
  .truth .prompt p { margin-top: 0.125rem; font-size: 0.85rem }
  .from-above { height: calc(100% - 0.5rem); margin-bottom: 0.5rem }
  .from-above > text, .onward small { display: none }

  .opening .console { grid-template-columns: minmax(0, 1fr); height: auto; gap: 0.75rem }
  .steps { flex-direction: column; gap: 0.3rem; font-size: 0.9rem }
  .steps li { max-width: none }
  .steps b { display: inline; margin-right: 0.5em; font-size: 1em }

  .bar { gap: 0.75rem; padding-inline: 1rem 0.5rem }
  .bar h1, .brand { font-size: 1rem }
  .pips { gap: 0.2rem }

  .log { padding: 1.5rem 1rem }
  .bands, .ranges, .by-distance { grid-template-columns: minmax(0, 1fr) }
  .band svg { max-height: 16rem }
}

@media (width < 52rem) and (height >= 32rem) {
  .skip { min-height: 3rem }
  .has-skips :is(.dials, .sizing > button) { width: calc(100% - var(--skip-width) - 0.75rem); min-width: 0; justify-self: start }
}

/* The log's buttons may go under its title. */

@media (width < 32rem) { .log-bar { row-gap: 0.75rem; padding-block: 1rem 0.75rem } }

/* Practice's choices get a row of their own, and then their labels go on top. */

@media (width < 46rem) {
  .settings { order: 1; justify-content: space-between; width: 100%; padding: 0 0.5rem 0.4rem 0 }
  .practice > .bar { padding-top: 0.25rem }
}

@media (width < 28rem) {
  .settings label { display: grid; grid-template: auto 1fr / auto; gap: 0.1rem; font-size: 0.8rem }
}

@media (width < 22.5rem) {
  .bar { gap: 0.5rem; padding-inline: 0.75rem 0.25rem }
  .pips li { width: 0.55rem; height: 0.55rem }
  .has-skips .dials { gap: 0.25rem }
  .has-skips .dials div { min-width: 5rem }
}

/* Short windows, such as a phone on its side */

@media (height < 32rem) {
  .cockpit:not(.opening) { grid-template-rows: max-content minmax(8rem, 1fr) auto }
  .dive > .bar { height: 2.5rem }
  .practice > .bar { min-height: 2.5rem }

  /* There's no water to spare, so a notice lies on the bar, and stops short of "Leave". */
  .notices:has(+ .dive) { inset: 0 4.5rem auto 0; width: auto; margin-block: 0.125rem; padding-inline: 0.25rem }
  .notices > * { gap: 0.25rem; padding: 0 0 0 0.5rem; font-size: 0.75rem }

  .console { grid-template-columns: minmax(0, 1.3fr) minmax(0, 1fr) auto; height: 6rem; min-height: 0; padding-block: 0.25rem }
  .console > * { grid-column: auto }
  .prompt h2 { font-size: 1.15rem }
  .prompt p { font-size: 0.85rem }
  .dials { gap: 0.5rem }
  .skip { min-height: 1.75rem; margin-block: 0.25rem; font-size: 0.85rem }
  .trying h2 { display: none }
  .trying .prompt p { font-size: 0.8rem }
  .truth, .trying { grid-template-rows: none; align-content: center }
  .onward { flex-direction: column; gap: 0.2rem }
  .onward .primary { min-height: 2.75rem }
  .from-above { height: auto; margin-bottom: 0; max-height: 5.25rem; font-size: 17px }
  .from-above > text, .onward small, .lesson, .opening hgroup p { display: none }
  .opening hgroup { padding-block: 0.5rem }
  .opening .console { grid-template-columns: minmax(0, 1fr) auto; height: auto; padding-block: 0.5rem }
  .steps { flex-direction: column; gap: 0.1rem; font-size: 0.85rem }
  .steps li { max-width: none }
  .steps b { display: inline; margin-right: 0.5em; font-size: 1em }
}

@media (height < 32rem) and (width >= 36rem) {
  .has-skips :is(.dials, .sizing > button) { margin-bottom: 2rem }
}

/* With no room either way, the console has two rows, and leaves out its drawings. */

@media (height < 32rem) and (width < 36rem) {
  .console { grid-template-columns: minmax(0, 1fr) auto; height: 8rem; row-gap: 0 }
  .prompt, .dials, .onward { grid-column: 1 / -1 }
  .prompt p { margin-top: 0; line-height: 1.3 }
  .truth { align-content: space-between }
  .onward { flex-direction: row; gap: 0.4rem }
  .rail, .from-above { display: none }
  .dials dd, .guess strong { font-size: 1.3rem }
  .console .primary { min-width: 0; min-height: 2.75rem }
  .skip { align-self: start; min-height: 1.5rem }
  .has-skips :is(.look, .sizing) h2 { width: fit-content; margin-bottom: 0.25rem }
  .opening .console { grid-template-columns: minmax(0, 1fr) }
}
