ol { display: grid; grid-template-columns: repeat(auto-fit, minmax(max(14rem, 25%), 1fr)); gap: 1rem 2rem; margin: 0; padding: 0; list-style: none }
li { margin: 0; font-size: .95rem }
.sunday { grid-column: 1 / -1 }
li b { display: block; font: italic bold 1.15rem/1.6 var(--font-heading) }
h2 { font: italic bold 1.9rem var(--font-heading) }
