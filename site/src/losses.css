.losses, .bus-losses { display: block }
h3 { margin: 0.6rem 0 0.15rem; font-size: 1em }
p, ul, li { margin-block: 0 }
b { font-weight: 550 }
