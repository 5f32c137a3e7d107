main { display: grid; grid-template-columns: minmax(0, 1fr); max-width: 68rem; margin: auto; padding: 1.4rem 1rem }
header { display: flex; align-items: center; justify-content: space-between; gap: 1rem; color: var(--paper) }
h1 { margin: 0; color: inherit; font: italic bold clamp(1.9rem, 5vw, 3.8rem)/1.05 var(--font-heading); text-shadow: 0 4px 0 #0005 }
h1 em { color: var(--mustard); white-space: nowrap }
header p { margin: .6rem 0 1rem; font-size: 1.1rem }
.inspector { flex: none; align-self: end; width: clamp(5.5rem, 13vw, 9.5rem); margin-right: 3% }

nav { display: grid; grid-template-columns: repeat(5, 1fr); gap: 1rem; margin: 1.3rem 0 1.5rem }

.night {
  position: relative;
  display: flex;
  flex-direction: column;
  align-items: start;
  gap: .3rem;
  padding: .9rem 1rem;
  border: 3px solid var(--ink);
  border-radius: .8rem;
  background: var(--paper);
  box-shadow: 0 5px 0 var(--ink);
  color: var(--ink);
  text-align: left;
  white-space: normal;
  transition: translate .12s;
}

.night-training { background: var(--mustard) }
.night:hover { translate: 0 -3px }
.night:focus-visible { outline: 3px solid #fff }
.night > b { font: italic bold 1.4rem var(--font-heading) }
.best b { position: absolute; top: -.6rem; right: -.3rem; width: 2.6rem; border: 4px double; background: #fff; color: var(--grade); font: bold 1.7rem/1.4 var(--font-heading); text-align: center; rotate: 7deg }
.best { font-style: italic }
.go { margin-top: auto; padding-top: .3rem; font-weight: bold }
.how { color: var(--paper) }

@media (max-width: 900px) {
  nav { grid-template-columns: repeat(3, 1fr) }
  .night-sunday { grid-column: span 2 }
}

@media (max-width: 760px) {
  nav { grid-template-columns: 1fr 1fr; gap: .8rem .6rem; margin-top: 0 }
  .night { padding: .7rem }
  .poster { order: 1; margin-top: 1.5rem }
}
