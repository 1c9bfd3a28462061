.inside { fill: var(--region); fill-opacity: 0.14 }
.border { fill: none; stroke: var(--region); stroke-width: 9; stroke-opacity: 0.55; stroke-linejoin: round }

.sensed { fill: var(--channel); fill-opacity: 0.13 }
.gaps { fill: none; stroke: var(--gap); stroke-width: 5; stroke-linecap: round }
