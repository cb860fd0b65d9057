/* The column beside the scene. */

.notes { display: flex; flex-direction: column; gap: 14px; min-height: 0 }
.notes h2 { display: flex; align-items: center; gap: 10px; margin: 0; font-size: 1.15rem }
.notes h2 small { margin-inline-start: auto; color: var(--muted-foreground); font: 0.8rem var(--font-sans) }

.verdict {
  --tone: light-dark(#5a5140, #cfc8b8);
  display: flex;
  flex: none;
  flex-direction: column;
  gap: 8px;
  min-height: 176px;
  padding: 16px 18px;
  border: 1px solid color-mix(in srgb, var(--tone) 35%, var(--sheet));
  border-radius: 16px;
  background: color-mix(in srgb, var(--tone) 9%, var(--sheet));
  transition: background-color 0.3s, border-color 0.3s;
}

/* The maker's card is as tall as its fullest, so the list below stays put while a search runs. */
@media (min-width: 861px) { .notes:not(.heap-first) .verdict { min-height: 215px } }

.verdict:has(.is-forced) { --tone: light-dark(#26733f, #7fd39a) }
.verdict:has(.is-shortcut) { --tone: light-dark(#b33d17, #ff9d78) }
.verdict:has(.is-stuck) { --tone: light-dark(#8a6200, #e8c45f) }
.verdict h2 { color: var(--tone); font-size: 1.4rem }
.verdict p { margin: 0 }
.verdict > .row { --gap: 8px; margin-top: auto }

.verdict > .finish-row { --gap: 8px 10px; margin-top: 0 }
.finish-row label { margin: 0; font-size: 0.87rem; font-weight: 400 }

.notes > .miniature { min-height: 0; max-height: 340px; padding: 12px }

.panel { display: flex; flex: 1; flex-direction: column; gap: 8px; min-height: 120px }
.panel > h2 { padding-inline: 4px }
.panel > p { margin: 0 4px }

.order { min-height: 0; overflow-y: auto }
.order .cutout { flex: none; width: 44px; height: 30px; margin-inline: 8px }
.wood-name { flex: 1; font-weight: 600 }

.turn {
  display: grid;
  flex: none;
  place-items: center;
  width: 24px;
  height: 24px;
  border: 1px solid #3a250f66;
  border-radius: 50%;
  background: #fff6dc;
  color: #3a250f;
  font-weight: 700;
}

.sizes { display: flex; flex-wrap: wrap; justify-content: space-between; gap: 8px; padding-inline: 4px }
.sizes > div { display: flex; align-items: center; gap: 8px }
.sizes output { font-weight: 600; font-variant-numeric: tabular-nums }

.fixes { display: grid; flex: none; gap: 4px }
.fixes p { margin: 0 4px }
.fixes button { display: flex; align-items: center; gap: 10px; padding: 6px 10px; border: 1px solid #2563c955; border-radius: 10px; background: var(--sheet); text-align: start }
.fixes button:hover { border-color: #2563c9 }
.fix-letter { width: 24px; border-radius: 6px; background: #2563c9; color: #fff; font-weight: 700; line-height: 24px; text-align: center }

.slides { min-height: 0; margin: 0; padding: 2px; overflow-y: auto; list-style: none }
.slides li { margin: 0 }
.slides button { display: flex; align-items: center; gap: 10px; width: 100%; padding: 5px 8px; border-radius: 10px; text-align: start }
.slides [aria-current] { background: var(--sheet); box-shadow: 0 0 0 1.5px var(--primary) }
.move { flex: 1 }
.swatch { display: grid; flex: none; place-items: center; width: 26px; height: 26px; border-radius: 7px; background: var(--wood); color: var(--ink, #2c1a08) }
.swatch:is([data-wood="cherry"], [data-wood="plum"], [data-wood="walnut"]) { --ink: #fff }

/* The pieces lie askew on a trestle, all at one scale so that their sizes can be compared. */
.heap {
  --cell: 33px;
  display: flex;
  flex: 1;
  flex-wrap: wrap;
  place-content: safe center;
  align-items: center;
  gap: 8px 12px;
  min-height: 0;
  padding: 20px 14px;
  overflow: hidden auto;
  border-radius: 16px;
  background: repeating-linear-gradient(#0000 0 62px, #0002 62px 64px), light-dark(#2f4136, #232c26);
  box-shadow: inset 0 2px 12px #0005;
}

.heap p { margin: 0; color: #e6eee2; text-align: center }
.heap > [data-wood] { rotate: 8deg }
.heap button { padding: 0; background: none; cursor: grab; touch-action: none; transition: rotate 0.15s, opacity 0.15s }
.heap > :is([data-wood="birch"], [data-wood="oak"]) { rotate: -11deg }
.heap > :is([data-wood="cherry"], [data-wood="larch"]) { rotate: -5deg }
.heap > :is([data-wood="elm"], [data-wood="walnut"]) { rotate: 13deg }
.heap button[data-wood]:is(:hover, :focus-visible) { rotate: 0deg }
.heap button[aria-pressed="true"] { opacity: 0.3 }
.heap .cutout { display: block; width: calc(var(--columns) * var(--cell)); height: calc(var(--rows) * var(--cell)); overflow: visible }

@media (max-width: 860px) {
  .verdict { min-height: 0 }
  .heap { --cell: 20px; flex: none; padding: 14px 10px }
  .slides { max-height: 50dvh }

  /* A friend drags from the heap to the gate, so both have to be on the screen. */
  .heap-first .panel { order: -1 }
}
