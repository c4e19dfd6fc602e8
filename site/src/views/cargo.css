.cargo { width: 100%; height: 13rem; margin-top: auto; }

.carton { --box: #d9a964; }
.crate { --box: #c99a68; }
.pallet { --box: #a9bfd4; }

.lid, .side, .front { stroke: #3a2a1499; stroke-linejoin: round; vector-effect: non-scaling-stroke; }
.lid { fill: color-mix(in srgb, var(--box) 70%, white); }
.side { fill: var(--box); }
.front { fill: color-mix(in srgb, var(--box) 82%, black); }
.tape { fill: #0002; }
.sticker { fill: #fffd; }
.person { fill: var(--rule); }
