.case-file { display: flex; flex-direction: column; gap: .8rem }
header { display: flex; align-items: center; gap: 1rem; scroll-margin-bottom: 1rem }
.face { flex: none; width: 4.6rem }
h2 { margin: 0; font: italic bold clamp(1.25rem, 3vw, 1.9rem)/1.15 var(--font-heading) }
.answer { margin: 0; color: var(--red); font: italic bold clamp(1.1rem, 2.4vw, 1.4rem)/1.3 var(--font-heading) }
.finding, .again { margin: .2rem 0 0 }

.stamp {
  margin-left: auto;
  padding: .2rem .6rem;
  border: 4px double;
  color: var(--red);
  font: bold 1.1rem var(--font-ticket);
  text-transform: uppercase;
  white-space: nowrap;
  rotate: 6deg;
  animation: pop .3s;
}

/* The buttons stay in reach, and a chain stops just below them. */
nav { position: sticky; top: 0; z-index: 3; display: flex; gap: .5rem; margin: -.4rem 0; padding: .4rem 0; background: var(--paper) }
:global(dialog) nav { top: -1.2rem }
nav button { min-width: 4.5rem; font-weight: bold }

.chain {
  scroll-margin-top: 3.6rem;
  display: grid;
  grid-template-columns: repeat(auto-fit, minmax(8.4rem, 1fr));
  gap: 1.2rem 0;
  margin: 0;
  padding: 1.4rem .4rem 1rem;
  overflow: hidden;
  border: 5px solid #7a4f2a;
  border-radius: .5rem;
  background: radial-gradient(#0002 1px, #0000 1.5px) 0 0 / 11px 13px, radial-gradient(#fff3 1px, #0000 1.5px) 4px 5px / 17px 7px, #cfa068;
  list-style: none;
}

li { position: relative; display: grid; align-content: start; justify-items: center; gap: .6rem; margin: 0; padding: 0 .4rem; animation: appear .3s backwards }

/* This is the pin. The string hangs from it, back to the pin before. */
li::after { content: ""; position: absolute; top: -.3rem; z-index: 2; width: 1rem; height: 1rem; border: 2px solid var(--ink); border-radius: 50%; background: #e8543f }
.string { position: absolute; top: 0; right: 50%; z-index: 1; width: 100%; height: 1.6rem; animation: pull .45s linear backwards; animation-delay: inherit }
.string path { fill: none; stroke: #d01f10; stroke-width: 3.5; vector-effect: non-scaling-stroke }
li:first-child .string { display: none }

figure { width: 7.2rem; margin: 0; padding: .6rem .45rem .2rem; background: #fff; box-shadow: 0 3px 6px #0006; rotate: -2.5deg }
li:nth-child(even) figure { rotate: 2deg }
figure svg { background: #35265e }
.glow { filter: drop-shadow(0 0 3px var(--trace)) drop-shadow(0 0 8px var(--trace)) }
figcaption { padding: .25rem 0; color: var(--ink); font: italic bold .9rem/1.15 var(--font-heading); text-align: center }

li p { max-width: 9.5rem; margin: 0; padding: .35rem .5rem; background: var(--paper); box-shadow: 0 1px 3px #0005; font-size: .85rem; line-height: 1.25; text-align: center }
li p > * { display: block; margin-bottom: .15rem }
time { color: var(--red); font: bold .95rem var(--font-ticket) }

@keyframes appear { from { opacity: 0 } }
@keyframes pull { from { clip-path: inset(0 0 0 100%) } to { clip-path: inset(0) } }

@media (max-width: 760px) {
  .stamp { display: none }
  .face { width: 3.4rem }
}
