.picture { display: block; width: 100%; overflow: visible; --wall: #87603c; --roof: #5d4a3c }

[data-tar=sound] { --wall: #5e371d; --roof: #3a2417 }
[data-tar=worn] { --wall: #80583a; --roof: #62452f }
[data-tar=poor] { --wall: #988470; --roof: #7f7061 }
[data-tar=critical] { --wall: #aeaaa2; --roof: #8e8b85 }
[data-timber=critical] { --wall: #8b8a80 }

[data-turf=sound] { --roof: #3f8a35 }
[data-turf=worn] { --roof: #99a03c }
[data-turf=poor] { --roof: #cc8f3c }
[data-turf=critical] { --roof: #8a5438 }

.body { transform-origin: 40px 62px }
[data-timber=critical] .body { transform: skewX(-11deg) scaleY(0.84) }

.wall, .gallery { fill: var(--wall) }
.gallery { stroke: #24140a99; stroke-width: 0.8 }
.roof { fill: var(--roof); stroke: #24140a66; stroke-width: 0.7; stroke-linejoin: round }
.shadow { fill: #1d330f30 }
.shade { fill: #1a0d0530 }
.stone { fill: #8e8d88 }
.opening { fill: #20130b }
.window { fill: #f6dc94; stroke: #f8f2e2; stroke-width: 0.8 }
.bare { fill: #6f4e2d }
.rot { fill: #232d1bcc }

.seam, .boards, .wheel, .grass, .flowers, .rafters, .scaffold, .alarm path {
  fill: none;
  stroke-linecap: round;
  stroke-linejoin: round;
}

.seam { stroke: #1a0d0555; stroke-width: 0.7 }
.boards { stroke: #2e1b0f; stroke-width: 1.8 }
.wheel { stroke: #d2b284; stroke-width: 1.4 }
.grass { stroke: #35772c; stroke-width: 1 }
.flowers { stroke: #fff6c9; stroke-width: 1.8 }
.rafters { stroke: #c2a377; stroke-width: 1.1 }
.scaffold { stroke: #fffdf4; stroke-width: 1.3; filter: drop-shadow(0 0 0.7px #000) }
.deck { stroke: #ffc93c; stroke-width: 2.4 }
.alarm circle { fill: #cc2f23; stroke: white; stroke-width: 1 }
.alarm path { stroke: white; stroke-width: 1.8 }

@media (prefers-reduced-motion: no-preference) {
  .body { transition: transform 0.5s }
  .wall, .gallery, .roof { transition: fill 0.5s }
}
