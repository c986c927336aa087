.finger-lane { align-items: center; padding-block: 2px }
.name { font-weight: 600 }
.track { height: 28px }

.contact {
  position: absolute;
  top: 7px;
  height: 14px;
  background: color-mix(in oklab, var(--finger) 18%, var(--card));
  cursor: grab;
}

.keyframe {
  position: absolute;
  top: 50%;
  width: 13px;
  height: 13px;
  border: 2px solid var(--finger);
  border-radius: 3px;
  background: var(--card);
  translate: -50% -50%;
  rotate: 45deg;
  cursor: ew-resize;
}

/* This makes a small diamond easier to hit. */
.keyframe::before { content: ""; position: absolute; inset: -7px }
.chosen, .keyframe:hover { background: var(--finger) }
