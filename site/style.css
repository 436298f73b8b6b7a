@import "stet/look";

@palette { color: #a8321f; gray: warm }

:root {
  --font-sans: "Iowan Old Style", "Palatino Linotype", Palatino, Georgia, "Liberation Serif", serif;
  --font-heading: var(--font-sans);
  --font-size: 17px;
  --radius: 4px;
  --night: #10262e;
  --paper: #f6ecd4;
  --ink: #26221c;
  --faded: #66583f;
  --rule: #c9b78d;
  --gold: #e9c46a;
}

/* The words that follow the aim mustn't move the chart, and three things hold it still. The samples on .haul
   and .rope, below, fix the height of what's above it. src/views/unshrinking.stet keeps the page from getting
   shorter. These two rules stop the words from bringing a scrollbar, or from anchoring the scroll. */
html { overflow-y: scroll }
.game { overflow-anchor: none }

html, body { background: var(--night) }
.page { --border: var(--rule); --secondary: #e8dab5; min-height: 100dvh; background: radial-gradient(circle at 35% 25rem, #1d4650, var(--night) 55rem) }
h1, h2, h3, p { margin: 0 }
canvas { display: block; width: 100%; aspect-ratio: 860 / 740 }

.west { --nation: #b02f20 }
.east { --nation: #263e96 }

.lost-game { padding: 0.4rem 1rem; font-weight: bold; line-height: 1.25; text-align: center; background: var(--gold); color: var(--ink) }
.lost-game + * { --notice-height: 2.05rem }

/* The chart is as large as the window's height allows, and the rest stands beside it. */
.game {
  --chart-width: max(22rem, (100dvh - 6rem - var(--notice-height, 0rem)) * 860 / 740);
  display: grid;
  grid-template:
    "sea masthead" auto
    "sea score" auto
    "sea admiralty" auto
    "sea gazette" minmax(0, 1fr)
    "sea controls" auto / minmax(0, var(--chart-width)) clamp(20rem, 34vw, 25rem);
  gap: 0.75rem 1.5rem;
  justify-content: center;
  padding: 1.25rem;
  color: var(--paper);
}

.masthead { grid-area: masthead; text-align: center }
.masthead h1 { font-size: 2.4rem; line-height: 1; letter-spacing: 0.12em; text-transform: uppercase; color: var(--gold) }
.masthead small { display: block; font-size: 0.85rem; line-height: 1.5; letter-spacing: 0.3em; color: var(--paper) }
.masthead p { font-size: 0.95rem; font-style: italic; color: #b5ccc8 }

.sea { grid-area: sea; align-self: start; background: var(--paper); border-radius: 6px; box-shadow: 0 12px 40px #0008 }
.sea:has(:focus-visible) { outline: 3px solid var(--gold) }
#chart { outline: 0; border-radius: 6px; touch-action: none; cursor: pointer; user-select: none; -webkit-tap-highlight-color: transparent }

.guidance {
  display: grid;
  place-items: center;
  min-height: 3.5rem;
  margin: 0 1.75rem;
  border-top: 1px solid var(--rule);
  font-size: 1.1rem;
  line-height: 1.25;
  text-align: center;
  color: var(--ink);
}

.scoreboard { grid-area: score; display: grid; grid-template-columns: 1fr 1fr; gap: 0.6rem }
.rounds { grid-column: 1 / -1; display: flex; align-items: center; justify-content: space-between; gap: 0.5rem }
.rounds h2 { font-size: 1.05rem; white-space: nowrap }
.knots { display: flex; gap: 4px }
.knots span { width: 10px; height: 10px; border: 1px solid #b5ccc888; border-radius: 50% }
.knots .now { border: 2px solid var(--gold) }
.knots .done { border: 0; background: var(--gold) }

.nation { display: grid; grid-template-rows: 1fr; padding: 0 0 0.65rem; overflow: hidden; border-radius: 6px; background: var(--paper); color: var(--ink) }
.nation.up { outline: 3px solid var(--gold) }
.nation > * { padding-inline: 0.65rem }
.nation h3 { padding-block: 0.4rem; font-size: 0.9rem; line-height: 1.2; background: var(--nation); color: #fff }
.nation .score { display: flex; align-items: center; gap: 0.4rem; font-size: 2.3rem; font-weight: bold; line-height: 1.25; color: var(--nation) }
.nation .score svg { width: 1.6rem; height: 1.6rem }
.nation .haul { font-size: 1rem }
.nation .rope { font-size: 0.85rem; color: var(--faded) }
.change { padding: 0 0.35em; border-radius: 1em; font-weight: bold; background: #1f6b45; color: #fff }
.change.loss { background: var(--ink) }
.gauge { margin: 0.2rem 0.65rem 0; padding: 0; border-radius: 3px; background: #dccda6 }
.gauge div { height: 6px; border-radius: 3px; background: repeating-linear-gradient(115deg, var(--nation) 0 5px, #fff8 5px 7px); transition: width 0.15s }

/* These lines follow the aim, and a phone has them above the chart. So each gets its height from an unseen
   sample that's as long as it can be, and never from its own words. The samples must match the words in
   src/views/scoreboard.stet, and two more zeros allow for the change's badge. The rules on html and .game, above,
   and src/views/unshrinking.stet do the rest of holding the chart still. */
.haul, .rope { display: grid }
.haul::before { content: "Next haul 00 −0000" }
.rope::before { content: "Rope 00.0 of 00" }
:is(.haul, .rope)::before { grid-area: 1 / 1; visibility: hidden }
:is(.haul, .rope) > span { grid-area: 1 / 1; contain: size }

/* Its size is contained, so that a long gazette scrolls and doesn't stretch the page. */
.gazette { grid-area: gazette; contain: size; min-height: 7rem; overflow-y: auto; padding: 0.75rem 1rem; border-radius: 6px; background: var(--paper); color: var(--ink) }
.gazette h2 { margin-bottom: 0.6rem; padding-bottom: 0.3rem; border-bottom: 3px double var(--faded); font-size: 1rem; letter-spacing: 0.14em; text-align: center; text-transform: uppercase }
.gazette .aside { margin-top: 0.9rem; padding-top: 0.7rem; border-top: 1px solid var(--rule); font-style: italic; line-height: 1.3; text-align: center; color: var(--faded) }
.news { margin-bottom: 0.6rem; padding-left: 0.6rem; border-left: 3px solid var(--nation); font-size: 0.95rem; line-height: 1.25 }
.news small { display: block; font-size: 0.82rem; font-style: italic; color: var(--faded) }
.landing { margin-bottom: 0.6rem; padding: 0.15rem 0.4rem; font-size: 0.82rem; font-weight: bold; text-align: center; background: #e8dab5 }
.articles { display: grid; gap: 0.55rem; margin: 0; padding-left: 1.6rem; list-style: upper-roman; font-size: 1rem; line-height: 1.3 }
.articles li { margin: 0 }

.admiralty { grid-area: admiralty; line-height: 1.25 }
.admiralty p { padding-inline: 0.3rem }
.counsel b { display: block; margin-top: 0.5rem }

/* It keeps room for a warning, so that what's below doesn't jump as a boat is aimed. */
.lookout.posted { margin-top: 0.5rem; min-height: 2lh }

.controls { grid-area: controls }
.controls, .admiralty .buttons { display: flex; flex-wrap: wrap; gap: 0.5rem }
.controls button, .admiralty button { flex: auto; padding-inline: 0.6rem; border: 1px solid #b5ccc866; background: #ffffff10; color: var(--paper) }
:is(.controls, .admiralty) button:hover:enabled { background: #ffffff26 }
.game .admiralty button[aria-pressed=true]:enabled { background: var(--paper); color: var(--ink) }

.binding { padding: calc(10px + 1vw) }

.ledger { max-width: 58rem; margin: 0 auto }
.ledger :is(tr, th, td) { background: var(--paper) }
.ledger p { margin-top: 0.6rem; font-size: 0.9rem; font-style: italic; text-align: center; color: var(--faded) }

dialog { width: min(30rem, 100vw - 1rem); max-width: none; border: 6px double var(--faded); background: var(--paper); color: var(--ink) }
dialog h2 { font-size: 1.5rem; text-align: center }
dialog small { display: block; font-size: 0.9rem; font-weight: normal; color: var(--faded) }
dialog.help { width: min(40rem, 100vw - 1rem) }
.help .shortcuts { display: grid; grid-template-columns: repeat(auto-fit, minmax(13rem, 1fr)); column-gap: 2rem }
.help h2 { outline: 0 }
.help h3 { font-size: 1.1rem }
.help > * + * { margin-top: 0.7rem }
.help ul { margin-bottom: 0; line-height: 1.3 }
.opponents { display: grid; gap: 0.35rem }
.opponents label { padding: 0.45rem 0.7rem; border: 1px solid var(--rule); border-radius: 4px; cursor: pointer }
.opponents label:has(:checked) { border-color: var(--primary); background: #fffaf0 }

/* The page scrolls anyway in so low a window, so the gazette needn't give way to the Admiralty. */
@media (max-height: 560px) {
  .gazette { min-height: 15rem }
}

@media (max-width: 640px), (orientation: portrait) {
  .game { max-width: 48rem; margin: 0 auto; grid-template: "masthead" "score" "sea" "admiralty" "controls" "gazette" / minmax(0, 1fr); gap: 0.6rem; padding: 0.6rem 0.4rem }
  .masthead h1 { font-size: 1.7rem }
  .masthead p { display: none }
  .guidance { margin: 0 0.75rem; font-size: 1rem }
  .nation .score { font-size: 1.8rem }
  .gazette { contain: none; min-height: 15rem; max-height: 24rem }
}
