.board {
  display: block;
  width: 100%;
  height: 100%;
  overflow: visible;
  user-select: none;
  touch-action: manipulation;
  -webkit-tap-highlight-color: transparent;
}

.traffic, .moving { filter: drop-shadow(3px 5px 3px rgb(0 0 0 / 0.45)); }
.ghost { opacity: 0.8; }
.leaving { opacity: 0.3; }
.fading { opacity: 0; transition: opacity 0.25s; }
.board .ready { stroke: var(--paint-light); stroke-width: 3; stroke-dasharray: 10 9; }
