// Trials at the page's limits: 40 controls inside one another, a gesture on each, and 3 fingers of
// 12 keyframes over 3.5 seconds.
const range = (size) => [...Array(size).keys()];

function atTheLimits(ruleOf) {
  const controls = range(40).map((i) => ({
    id: i + 1,
    name: `Box ${i + 1}`,
    parent: i === 0 ? undefined : i,
    frame: { x: i, y: i, width: 360 - 2 * i, height: 640 - 2 * i },
  }));
  const gestures = range(40).map((i) => ({ id: 101 + i, control: i + 1, rule: ruleOf(i) }));

  // Each finger drifts down a point for each keyframe, and wobbles 5 points from side to side.
  const fingers = range(3).map((finger) => ({
    keyframes: range(12).map((k) => ({
      at: 10 * finger + 318 * k,
      x: 100 + 60 * finger + 5 * (k % 2),
      y: 300 + k,
    })),
  }));
  return { scene: { name: "Largest", controls, gestures }, touch: { fingers } };
}

// Eight of each kind, with their usual thresholds.
export const largest = atTheLimits((i) => ({ type: ["tap", "hold", "swipe", "scroll", "pinch"][i % 5] }));

// Every gesture watches the whole touch, and no nudge changes the outcome, so none is skipped.
export const slowest = atTheLimits((i) => ({ type: "pinch", distance: 120 - i }));

// Copies of a trial, each in a slightly different place, which `winners` win and `wanted` should.
export function casesOf({ scene, touch }, count, winners, wanted) {
  const gesture = scene.gestures.find((it) => it.id === wanted);
  const { name } = scene.controls.find((it) => it.id === gesture.control);
  const should_win = [{ id: wanted, kind: gesture.rule.type, control: name, first_name: name }];
  return range(count).map((i) => {
    const moved = (k) => ({ ...k, x: k.x + (i % 50), y: k.y + Math.floor(i / 50) });
    const fingers = touch.fingers.map((it) => ({ keyframes: it.keyframes.map(moved) }));
    return { name: `Case ${i + 1}`, winners, should_win, trial: { scene, touch: { fingers } } };
  });
}
