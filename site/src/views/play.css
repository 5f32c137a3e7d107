/* Everything in the kitchen is sized in ems, so that it all scales with the window. */
.kitchen {
  display: grid;
  grid-template: auto auto 4.4em minmax(12em, 15fr) minmax(6em, 7fr) / minmax(0, 1fr);
  gap: .5em;
  max-width: 84em;
  height: 100dvh;
  min-height: 43em;
  max-height: 56em;
  margin: auto;
  padding: .6em 1em 1em;
  font-size: clamp(10px, min(1.28vw, 2.2vh), 22px);
  user-select: none;
  -webkit-user-select: none;
}

.carried {
  position: fixed;
  z-index: 5;
  width: 9em;
  translate: -50% -55%;
  rotate: -12deg;
  filter: drop-shadow(0 .7em .2em #0005);
  pointer-events: none;
}

.chatter { display: flex; align-items: center; justify-content: space-between; gap: 1em }

#remark { margin: 0; padding: .5em 1em; border-radius: .8em; font-size: 1.25em; line-height: 1.25; color: var(--paper) }
#remark b { color: var(--mustard) }
#remark.tone-plain { background: var(--mustard); color: var(--ink) }
#remark.tone-good { background: #c9f0c5; color: var(--ink) }
#remark.tone-bad { background: var(--red) }

@media (orientation: portrait) {
  .kitchen {
    grid-template-rows: auto auto 4.4em minmax(15em, 15fr) minmax(9em, 8fr);
    gap: .3em;
    min-height: 61em;
    max-height: none;
    padding: .4em .5em .6em;
    font-size: clamp(10px, min(3.1vw, 1.6dvh), 17px);
  }

  #remark { padding: .3em .6em; font-size: 1em }

  /* The apprentice's line goes under the remarks, and the inspector stands beside both. */
  .shared { grid-template-rows: auto auto 5.8em minmax(15em, 15fr) minmax(8em, 7fr) }
  .shared .chatter { display: grid; grid-template: 1fr 1fr / minmax(0, 1fr) 12.2em; gap: .15em .4em }
  .shared .chatter > :global(.corner) { grid-area: 1 / 2 / span 2; justify-self: end }
  .shared #remark { padding-block: .2em; line-height: 1.15 }
}

@media (orientation: landscape) and (max-height: 440px) {
  .kitchen { grid-template-rows: auto auto 3.2em minmax(8em, 2fr) minmax(4.6em, 1fr); gap: .3em; min-height: 0; padding: .3em .6em; font-size: clamp(8px, 1.28vw, 10px) }
}
