// Trials at the page's limits: 40 controls inside one another, a gesture on each, and 3 fingers of
// 12 keyframes over 3.5 seconds.
const range = (size) => [...Array(size).keys()];

function atTheLimits(ruleOf) {
  const controls = range(40).map((i) => ({
    id: i + 1,
    name: `Box ${i + 1}`,
    parent: i === 0 ? undefined : i,
    frame: { x: i, y: i, width: 360 - 2 * i, height: 640 - 2 * i },
  }));
  const gestures = range(40).map((i) => ({ id: 101 + i, control: i + 1, rule: ruleOf(i) }));

  // Each finger drifts down a point for each keyframe, and wobbles 5 points from side to side.
  const fingers = range(3).map((finger) => ({
    keyframes: range(12).map((k) => ({
      at: 10 * finger + 318 * k,
      x: 100 + 60 * finger + 5 * (k % 2),
      y: 300 + k,
    })),
  }));
  return { scene: { name: "Largest", controls, gestures }, touch: { fingers } };
}

// Eight of each kind, with their usual thresholds.
export const largest = atTheLimits((i) => ({ type: ["tap", "hold", "swipe", "scroll", "pinch"][i % 5] }));

// Every gesture watches the whole touch, and no nudge changes the outcome, so none is skipped.
export const slowest = atTheLimits((i) => ({ type: "pinch", distance: 120 - i }));
