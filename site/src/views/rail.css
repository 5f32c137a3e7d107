.rail { display: grid; grid-template-columns: repeat(4, minmax(0, 1fr)); grid-auto-rows: 1fr; gap: .3em .7em }

.hook { position: relative; min-height: 13.6em; padding-top: .4em; border-radius: .5em .5em 1em 1em; background: #0002 }

.hook::after {
  content: "";
  position: absolute;
  inset: 0 0 auto;
  height: .7em;
  border: 2px solid var(--ink);
  border-radius: 1em;
  background: linear-gradient(#f1f5f7, #9fb0b6);
}

.order { display: grid; grid-template-columns: minmax(0, 1fr) 35%; height: 100% }

.ticket {
  display: flex;
  flex-direction: column;
  gap: .25em;
  margin-left: .3em;
  padding: .6em .55em .8em;
  background: var(--paper);
  font: 1em/1.1 var(--font-ticket);
  mask: conic-gradient(from 135deg at 50% calc(100% - .35em), #0000 90deg, #000 0) 0 0 / .7em 100%;
  animation: unroll .5s steps(6);
}

header { display: flex; justify-content: space-between; color: var(--faded); font-size: .85em }
h2 { margin: .1em 0; font: bold 1em/1.1 var(--font-ticket); letter-spacing: -.03em }
ul { display: grid; gap: .3em; margin: 0; padding: 0; list-style: none }
li { display: flex; align-items: center; gap: .3em; margin: 0 }
li svg { flex: none; width: 47% }
li small { display: block; color: var(--faded); font: .78em/1.1 var(--font-ticket) }
li.done { opacity: .35; text-decoration: line-through }

.patience { height: .35em; background: #0002 }
.patience div { height: 100%; background: var(--green); transition: width .5s linear }
.hurry .patience div { background: var(--red) }
.hurry .wait { color: var(--red); font-weight: bold }
.hurry { transform-origin: top; animation: flutter .35s infinite alternate ease-in-out }

.forbids { display: flex; flex-wrap: wrap; gap: .2em; margin: auto 0 0; color: var(--faded); font-size: .86em }
.forbids b { font-family: var(--font-sans) }

.setting { display: grid; grid-template: minmax(0, 1fr) auto / minmax(0, 1fr); padding: .5em 0 }
.serve { height: 2.6em; min-height: 0; margin: .2em .35em 0; padding: 0; border: 2px solid var(--ink); background: var(--mustard); color: var(--ink); font-size: 1em; font-weight: bold }
.serve:disabled { opacity: .2 }
.serve:enabled { box-shadow: 0 0 1.2em var(--mustard) }

@keyframes flutter { from { rotate: -.5deg } to { rotate: .5deg } }

@media (orientation: portrait) {
  .rail { grid-template-columns: repeat(2, minmax(0, 1fr)); gap: .3em }
  .hook { min-height: 12.6em }
  .order { grid-template-columns: minmax(0, 1fr) 28% }
  .ticket { margin-left: .1em; padding-inline: .4em; gap: .15em }
}

@media (max-height: 440px) {
  .hook { min-height: 11.4em }
}
