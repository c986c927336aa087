.phone {
  padding: 7px;
  border-radius: 34px;
  background: #171a24;
  box-shadow: 0 0 0 1.5px #3a3f52, 0 14px 30px -14px rgb(10 12 30 / 55%);
}

.screen {
  display: block;
  width: 100%;
  border-radius: 27px;
  background: light-dark(#eceef5, #1b1e29);
  touch-action: none;
  user-select: none;
}

.clock, .title { fill: var(--foreground); font-weight: 700 }
.clock { font-size: 14px }
.title { font-size: 24px }
.notch { fill: light-dark(#171a24, #07080c) }

.ghost-path { fill: none; stroke: var(--finger); stroke-width: 2; stroke-dasharray: 4 5; opacity: 0.55 }
.faint { opacity: 0.4 }
.recording { box-shadow: 0 0 0 3px var(--playhead) }
