ol { display: grid; grid-template-columns: repeat(auto-fit, minmax(14rem, 1fr)); gap: 1rem 2rem; margin: 0; padding: 0; list-style: none }
li { margin: 0; font-size: .95rem }
li b { display: block; font: italic bold 1.15rem/1.6 var(--font-heading) }
h2 { font: italic bold 1.9rem var(--font-heading) }
