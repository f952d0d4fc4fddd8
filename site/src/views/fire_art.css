.bricks { position: absolute; width: 0; height: 0 }

@media (prefers-reduced-motion: no-preference) {
  .flame { animation: flicker 1.1s ease-in-out infinite alternate }
}

@keyframes flicker {
  from { transform: scale(1, 0.82) skewX(5deg) }
  to { transform: scale(0.92, 1.04) skewX(-5deg) }
}

.scale { position: relative; height: 2rem }
.colors { display: flex; flex-direction: row-reverse; height: 10px; margin-top: 3px; border-radius: 5px; overflow: hidden }
.colors span { flex: 1 }

.scale li {
  position: absolute;
  top: 0;
  display: grid;
  justify-items: center;
  margin: 0;
  translate: 50%;
  color: var(--muted-foreground);
  /* The nearest two heats are less than a tenth of the scale apart. */
  font-size: min(3.1cqw, 0.72rem);
}

.scale li::before {
  content: "";
  width: 16px;
  height: 16px;
  border: 2px solid #fff;
  border-radius: 50%;
  background: var(--glaze);
  box-shadow: 0 0 0 1px #0004;
}

.not-prize { fill: #1c1216; opacity: 0.42 }
.not-fine { fill: #1c1216; opacity: 0.62 }
