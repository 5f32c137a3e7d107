.flame { animation: flicker .3s infinite alternate }
.suds circle { animation: bob .7s infinite alternate ease-in-out }
.suds circle:nth-child(odd) { animation-delay: -.7s }

@keyframes flicker { to { stroke: #ffd449; stroke-width: 7 } }
@keyframes bob { to { translate: 0 -7px } }
