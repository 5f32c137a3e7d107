.station {
  position: relative;
  display: flex;
  flex-direction: column;
  align-items: center;
  justify-content: center;
  gap: .2em;
  width: 100%;
  height: 100%;
  min-width: 0;
  min-height: 0;
  padding: .35em;
  border-radius: 1em;
  font: inherit;
  line-height: 1.15;
  text-align: center;
  cursor: grab;
  touch-action: none;
  transition: background .15s, box-shadow .15s;
}

.station > :global(svg) { flex: 1 1 0; width: 100%; min-height: 0; filter: drop-shadow(0 3px 0 #0003) }
.station.suggested { outline: .25em solid var(--mustard); animation: beckon .7s infinite alternate }
.station.accepting { background: #fff5; box-shadow: inset 0 0 0 3px #fff }
.station.accepting.aimed { background: #fffa; box-shadow: inset 0 0 0 4px var(--green) }
.station[aria-pressed="true"] { background: #f6c44588; box-shadow: inset 0 0 0 3px var(--ink) }
.station:focus-visible { outline: 3px solid var(--ink); outline-offset: -3px; box-shadow: 0 0 0 2px #fff }

kbd { position: absolute; top: .4em; left: .4em; min-width: 1.5em; padding: 0; border: 0; background: #2b2321a0; box-shadow: none; color: #fff; font: .7em/1.5 var(--font-ticket) }

@media (pointer: coarse), (max-width: 760px) {
  kbd { display: none }
}

/* Here the lamp's labels are beside the drawing, so a tint shows whose they are. */
@media (orientation: portrait), (max-height: 440px) {
  .station:where(:has(:global(.trace))) { background: #35265e1f }
}

@keyframes beckon { to { outline-color: #ff8f2e; outline-offset: .2em } }

@media (hover: hover) {
  .station:hover > :global(svg) { scale: 1.04 }
}
