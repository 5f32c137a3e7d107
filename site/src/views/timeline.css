section { --names: 8rem; padding: 1.2rem 1.8rem .8rem 1.4rem; border: 3px solid var(--ink); border-radius: .8rem; background: radial-gradient(at 50% 0, #432f85, #1b1339); color: #ece6ff }
h2 { margin: 0; color: inherit; font: italic bold 1.3rem var(--font-heading) }

.legend { display: flex; flex-wrap: wrap; align-items: center; gap: .3rem .8rem; margin: .5rem 0 .8rem; font-size: .85rem }
.legend span, .name { display: flex; align-items: center; gap: .35rem }
.legend svg { width: 1rem; height: 1rem }

.lane { display: grid; grid-template-columns: var(--names) minmax(0, 1fr); align-items: start; border-top: 1px solid #fff2 }
#lane-hands .name { line-height: 1 }
.name { min-height: 32px }
.name svg { flex: none; width: 1.6rem }
.track { --tier-height: 26px; position: relative; height: calc(32px + var(--last-tier) * var(--tier-height)) }
.track svg { overflow: visible }
.track > svg { display: block; width: 100%; height: 100% }
.track .his-touch { translate: 0 -12px }
.stain { fill: var(--trace); filter: drop-shadow(0 0 4px var(--trace)) }

.track button {
  position: absolute;
  top: calc(4px + var(--tier) * var(--tier-height));
  display: grid;
  place-content: center;
  width: var(--mark-width);
  height: 24px;
  min-height: 0;
  padding: 0;
  border: 1.5px solid #fff;
  border-radius: 12px;
  background: #d6341f;
  color: #fff;
  font-size: .75rem;
  font-weight: bold;
  translate: -50%;
}

.axis { position: relative; height: 1.5rem; margin-left: var(--names); font-size: .75rem }
.axis span { position: absolute; top: .2rem; translate: -50% }

@media (max-width: 760px) {
  section { --names: 5.2rem; padding-inline: .6rem 1.1rem }
  section:has(#lane-hands) { --names: 6.2rem }
  .name { font-size: .7rem; line-height: 1.1 }
}
