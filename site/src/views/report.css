main { display: grid; grid-template-columns: minmax(0, 1fr); gap: 1rem; max-width: 64rem; margin: auto; padding: 1.2rem .7rem 3rem }
header, section { padding: 1.2rem 1.4rem; border: 3px solid var(--ink); border-radius: .8rem; background: var(--paper); color: var(--ink) }
header { display: flex; flex-wrap: wrap; align-items: center; justify-content: center; gap: 1rem 2rem }
h1, h2 { margin: 0 0 .5rem; outline: none; font: italic bold 1.7rem var(--font-heading) }
h2 { font-size: 1.3rem }
.summary { flex: 1 1 17rem }

/* The tabs leave room for the top of a file. If there are more than fit, half a row shows that they
   go on, and choosing one brings the next row into view, so clicks alone reach them all. */
section :global([role="tablist"]) {
  --row: 2.5rem;
  display: grid;
  grid: auto-flow var(--row) / repeat(auto-fill, minmax(6.2rem, 1fr));
  gap: 0 .3rem;
  max-height: min(7.5 * var(--row), 45dvh);
  overflow-y: auto;
  scrollbar-width: thin;
}

section :global([role="tab"]) { display: grid; place-content: stretch; place-items: stretch; min-height: 0; padding: 0 }
section :global([role="tab"]) span { display: grid; place-content: center; scroll-margin-block: calc(1.5 * var(--row)) }
section :global([role="tabpanel"]) { padding-top: 1rem }

.placard { display: grid; padding: .7rem 1rem .2rem; border: 8px double; background: #fff; color: var(--grade); text-align: center; rotate: -4deg; animation: pop .5s ease-in }
.placard span { font-size: .8rem; font-weight: bold; letter-spacing: .08em; text-transform: uppercase }
.placard b { font: bold 8rem/1.1 var(--font-heading) }

dl { display: block; margin: 0 0 1rem; font: 1rem/1.6 var(--font-ticket) }
dl div { display: flex; justify-content: space-between }
dl div:last-child { border-top: 2px dashed; font-weight: bold }
dt, dd { margin: 0; color: inherit; font: inherit }
.floor { margin: -.8rem 0 1rem; color: var(--faded); text-align: right }

figure { display: grid; justify-items: center; gap: .6rem; width: 12rem; margin: 0 }
figure div { width: 7.5rem }
blockquote { margin: 0; padding: .6rem .8rem; border: 2px solid; border-radius: 1rem; background: #fff; color: inherit; font: italic .95rem/1.25 var(--font-heading); text-align: center }

@media (max-width: 760px) {
  header, section { padding: 1rem .8rem }
  .placard b { font-size: 5rem }
  figure { grid-template-columns: 1fr auto; align-items: center; width: 100% }
  figure div { width: 4.5rem }
}
