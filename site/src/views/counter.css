.counter {
  display: grid;
  grid-template-columns: repeat(13, minmax(0, 1fr));
  grid-auto-rows: minmax(0, 1fr);
  gap: .2em;
  padding: 1em .8em .6em;
  border: 3px solid var(--ink);
  border-radius: 1.2em;
  background: linear-gradient(100deg, #c3cfd3, #e2e9eb 30%, #c6d2d6 55%, #dbe3e6 80%, #bfccd1);
  box-shadow: 0 .5em 0 #7f9298, 0 .7em 0 var(--ink);
}

.shared { grid-template-columns: repeat(15, minmax(0, 1fr)) }
.place-board, .place-pan, .place-sink, .place-hands { grid-column: span 2 }
.away { opacity: .15 }

.state { padding: .1em .6em; border-radius: 1em; background: #2b23211a; font-size: .85em; white-space: nowrap }
.state.clean { background: #fff; color: var(--green) }

.pantry {
  display: grid;
  grid-template-columns: repeat(8, minmax(0, 1fr));
  grid-auto-rows: minmax(0, 1fr);
  gap: .6em;
  margin-top: .7em;
}

.crate {
  border: 3px solid var(--ink);
  border-radius: 1.1em;
  background: repeating-linear-gradient(#b9814a 0 1.7em, #9c6838 0 1.85em);
}

.pantry b { padding: .1em .7em; border-radius: .3em; background: var(--paper) }
.crate-nuts b { background: var(--nuts) }
.crate-fish b { background: var(--fish) }
.crate-egg b { background: var(--egg) }

@media (orientation: portrait) {
  .counter { grid-template-columns: repeat(14, minmax(0, 1fr)); padding: .4em .2em }
  .place-board, .place-pan, .place-sink { grid-column: span 4 }
  .place-knife { grid-column: span 3 }
  .place-spoon { grid-column: span 2 }
  .shared :is(.place-pan, .place-sink, .place-hands) { grid-column: span 3 }
  .pantry { grid-template-columns: repeat(4, minmax(0, 1fr)); gap: .35em }
}

@media (orientation: portrait), (max-height: 440px) {
  .pantry div :global(button.station) { flex-direction: row; padding: .2em }
  .pantry svg { min-width: 0; height: 100% }
  .pantry b { padding-inline: .3em; font-size: .85em }
}
