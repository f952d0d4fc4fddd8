.section { display: block; width: 100%; max-width: 26rem; margin-inline: auto; overflow: visible }
.masonry { stroke: #4a281c; stroke-width: 4; stroke-linejoin: round }
.ground { fill: var(--plank) }
.inside { fill: #2b1a16 }

.level { --pot-edge: #ffe9cf99; cursor: pointer }
.room { fill: transparent }
.slab { fill: #b9aa98; stroke: #2b1a16; stroke-width: 2 }
.posts { stroke: #8d7f70; stroke-width: 9 }
.selected .room { fill: #ffb83d38 }
.selected .slab { fill: #ffc65c }

.burning .level { cursor: default }
.burning .inside { fill: #c2410c }
.glow { fill: #ffb83d; opacity: 0.4; mix-blend-mode: screen }
.tongue { opacity: 0.6 }
.smoke { fill: #8d7f78; opacity: 0; transform-box: fill-box; transform-origin: center }

@media (prefers-reduced-motion: no-preference) {
  .burning .inside { animation: catch 1.6s ease-out }
  .glow { animation: swell 2.6s ease-in forwards }
  .smoke { animation: drift 1.8s ease-out infinite }
}

@keyframes catch {
  from { fill: #2b1a16 }
}

@keyframes swell {
  from { opacity: 0 }
  to { opacity: 0.9 }
}

@keyframes drift {
  15% { opacity: 0.6 }
  to { transform: translate(45px, -120px) scale(2.2) }
}
