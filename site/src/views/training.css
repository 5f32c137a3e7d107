.lamp { position: absolute; inset: 15% 0 auto; z-index: 3; display: flex; flex-wrap: wrap; justify-content: center; gap: .15em; font-size: .85em; font-weight: bold }
.lamp span { box-shadow: 0 0 1em .3em var(--trace) }
