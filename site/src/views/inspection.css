.corner { display: flex; flex: none; align-items: center; gap: .5em; align-self: stretch }
.corner p { max-width: 14em; margin: 0; padding: .5em .8em; border-radius: 1em 1em .1em; background: #fff; font: italic 1em/1.2 var(--font-heading) }
.bust { align-self: end; width: 5em; margin: -1em 1em -.55em 0; transition: filter .6s }
.absent p { background: none; color: #cfe3df; text-align: right }
.absent .bust { filter: brightness(0) opacity(.3) }

.suspicion { position: absolute; inset: 0; z-index: 2; border: 3px dashed var(--red); border-radius: inherit; pointer-events: none }

/* The red rises for as long as the inspector's warning lasts. */
.countdown { position: absolute; inset: auto 0 0; border-radius: .8em; background: #e8543f55; transition: height .1s linear }
.peering { position: absolute; top: -2em; left: 50%; width: 4.2em; translate: -50%; animation: pop .3s }

@media (orientation: portrait) {
  .corner { gap: .2em }
  .corner p { max-width: 9.5em; padding: .3em .5em; font-size: .85em }
  .bust { width: 3.4em; margin: 0 .4em -.35em 0 }
  .peering { top: -1.4em; width: 3em }
}
