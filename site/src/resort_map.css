.map { display: block; width: 100%; background: linear-gradient(light-dark(#a9d1f5, #0b1830), light-dark(#e9f4fd, #1b3050)); user-select: none }
.sunny { fill: light-dark(#fdfeff, #3a4b64); stroke: light-dark(#dce8f5, #2a394f) }
.shady { fill: light-dark(#dce8f5, #2a394f) }
.valley { fill: light-dark(#cfe3d8, #1f3a38) }

.link { --ink: var(--kind, light-dark(#5b6675, #9aa7b8)) }
.link.shut { --ink: light-dark(#a3acb8, #66748a) }
.link.shut rect, .link.shut circle { fill: light-dark(#6b2019, #ffb4ab) }
.link rect, .link circle { fill: var(--ink) }
.line { fill: none; stroke: var(--ink); stroke-width: 2.5 }
.shut .line { stroke-dasharray: 4 6 }
.sign { fill: none; stroke: var(--background); stroke-width: 2; stroke-linecap: round; stroke-linejoin: round }
.glow { fill: none; stroke: light-dark(#ffd43b, #a88400); stroke-width: 13; stroke-linecap: round }
.on-route .line { stroke-width: 3.5 }
.has-route .link:not(.on-route, .shut) { opacity: 0.6 }

.area { cursor: pointer }
.area rect { fill: var(--urgency-soft, var(--card)); stroke: var(--urgency, var(--input)); stroke-width: 1.25 }
.area text { fill: var(--foreground); font-size: 13.5px; font-weight: 600; text-anchor: middle }
.area .detail { fill: var(--urgency, var(--muted-foreground)); font-variant-numeric: tabular-nums }
.area.is-plain .detail { font-weight: 400 }
.area.here rect { stroke: var(--primary); stroke-width: 4 }
.area.home rect { fill: #10294a; stroke: white }
.area.home text { fill: white }
