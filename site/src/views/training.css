.lamp { position: absolute; inset: 15% 0 auto; z-index: 3; display: flex; flex-wrap: wrap; justify-content: center; gap: .15em; font-size: .85em; font-weight: bold }
.trace { box-shadow: 0 0 1em .3em var(--trace) }
abbr { display: none }

/* A phone has no room for words, so the drawing makes way for their initials. */
@media (orientation: portrait), (max-height: 440px) {
  .lamp { inset: .3em .3em auto auto; flex-flow: column; gap: .1em; font-size: 1em }
  .lamp.above { right: .1em; flex-flow: row }
  .trace { display: grid; place-content: center; width: 1.3em; height: 1.3em; padding: 0; box-shadow: 0 0 .3em var(--trace); line-height: 1 }
  .trace span { display: none }
  abbr { display: block }

  :global(.station):has(> .lamp:not(.above) .trace) > :global(svg) { width: calc(100% - 1.4em); margin-right: 1.4em }
  :global(.station):has(> .lamp.above .trace) > :global(svg) { margin-top: 1.4em }
}
