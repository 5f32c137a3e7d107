.news { display: flex; flex: none; align-items: center; gap: .4em; width: 21em; margin-left: auto; padding: .35em .6em; border: 2px solid #0000; border-radius: .3em; background: #0004; color: var(--paper) }
.news p { margin: 0; font-size: 1em; line-height: 1.15 }
.urgent { border-color: #fff; background: var(--apron); color: #fff }
svg { flex: none; height: 1.9em; stroke-width: 3.5 }

/* Hers is dashed and round, with her face on top. His is solid and square, with a number. */
.reach { position: absolute; inset: -1px; z-index: 3; border: 3px solid var(--apron); box-shadow: 0 0 0 1px #fff; pointer-events: none }
.seconds { position: absolute; top: -.25em; right: -.3em; display: flex; align-items: center; gap: .1em; padding: .1em .3em .1em .15em; border: 1.5px solid #fff; border-radius: .2em; background: var(--apron); color: #fff; font: bold 1.35em/1 var(--font-ticket) }
.reach svg { height: 1.25em }
:global(.crate) .seconds { top: -1.2em }

/* When both want the same thing, he makes way for her. */
:global(.suspicion) ~ .reach { inset: 3px }
:global(.suspicion) ~ .reach .seconds { top: 1.3em }

@media (orientation: portrait), (max-height: 440px) {
  .news { padding: .1em .4em }
}

@media (orientation: portrait) {
  .news { grid-area: 2 / 1; align-self: stretch; width: auto; margin: 0 }
}
