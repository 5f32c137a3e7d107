header { display: flex; align-items: center; gap: .2em 1.6em; color: var(--paper); font-variant-numeric: tabular-nums }
h1 { margin: 0; color: var(--mustard); font: italic bold 1.7em var(--font-heading) }

.clock { flex: 1 }
.clock p { display: flex; justify-content: space-between; margin: 0 0 .1em }

/* The second half of the track is striped, since that's when the inspector is in. */
.track {
  height: .6em;
  overflow: hidden;
  border-radius: 1em;
  background: repeating-linear-gradient(-45deg, #e8543f 0 5px, #0000 0 10px) right / 50% 100% no-repeat #0005;
}

.track div { height: 100%; background: var(--mustard); transition: width 1s linear }

dl { display: flex; gap: 1.1em; margin: 0 }
dl div { display: flex; align-items: baseline; gap: .4em }
dt { color: #cfe3df; font-size: .9em }
dd { margin: 0; font-size: 1.4em; font-weight: bold }
.alarming dd { color: #ffa08f }

.controls { display: flex; gap: .4em }
.controls button { display: grid; place-items: center; width: 2.3em; height: 2.3em; min-height: 0; padding: 0; border-radius: 50%; background: #0005; color: inherit; font-size: 1em }

@media (orientation: portrait) {
  header { flex-wrap: wrap; gap: 0 .8em }
  h1 { font-size: 1.3em }
  dl { order: 1; width: 100%; justify-content: space-between }
  dd { font-size: 1.1em }
}
