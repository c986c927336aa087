import ./gesture { Heading }
import ./touch { finger }

fn matches(at: Int) -> Verdict { Verdict { at, finding: :matched } }
fn gives_up(at: Int, why: Failure) -> Verdict { Verdict { at, finding: :failed(why) } }
fn press(from: Int, to: Int) -> Finger { finger([(from, 100, 100), (to, 100, 100)]) }

// A finger that lands at 0 ms and moves this far in `time`.
fn slide(x: Int, y: Int, time: Int) -> Finger { finger([(0, 150, 150), (time, 150 + x, 150 + y)]) }

test "a gesture that no finger lands on fails at once" {
  expect recognize(:tap(Tap {}), []) == gives_up(0, :not_touched)
}

test "a tap is a short, still press" {
  tap = Rule.tap(Tap { slop: 10, longest: 300 })
  expect recognize(tap, [press(50, 350)]) == matches(350)
  expect recognize(tap, [press(50, 351)]) == gives_up(351, :pressed_too_long)
  expect recognize(tap, [slide(6, 8, 100)]) == matches(100)
  expect recognize(tap, [slide(100, 0, 100)]) == gives_up(11, :strayed)
  expect recognize(tap, [press(0, 90), press(89, 200)]) == gives_up(89, :second_finger)
  expect recognize(tap, [press(0, 90), press(90, 200)]) == matches(90)
}

test "a tap fails if it strays and comes back" {
  expect recognize(:tap(Tap {}), [finger([(0, 0, 0), (20, 20, 0), (40, 0, 0)])])
    == gives_up(11, :strayed)
}

test "each tap of several has to come within the gap" {
  double = Rule.tap(Tap { count: 2, gap: 200, longest: 300 })
  expect recognize(double, [press(0, 80)]) == gives_up(280, :no_next_tap)
  expect recognize(double, [press(0, 80), press(280, 330)]) == matches(330)
  expect recognize(double, [press(0, 80), press(281, 330)]) == gives_up(280, :no_next_tap)
  expect recognize(double, [press(0, 80), press(100, 900)]) == gives_up(401, :pressed_too_long)

  triple = Rule.tap(Tap { count: 3, gap: 200 })
  expect recognize(triple, [press(0, 80), press(100, 150)]) == gives_up(350, :no_next_tap)
  expect recognize(triple, [press(0, 80), press(100, 150), press(300, 310)]) == matches(310)
}

// A still press that's this far to the right of `press`, and this far below it.
fn press_beside(x: Int, y: Int, from: Int, to: Int) -> Finger { press(from, to).slid(x, y) }

test "a tap that lands too far away fails then, unless the gesture is already out" {
  double = Rule.tap(Tap { count: 2, gap: 200, apart: 100 })
  first = press(0, 80)
  expect recognize(double, [first, press_beside(100, 3, 90, 150)]) == matches(150)
  expect recognize(double, [first, press_beside(100, 4, 90, 150)]) == gives_up(90, :too_far_apart)
  expect recognize(double, [first, press_beside(0, 101, 80, 150)]) == gives_up(80, :too_far_apart)
  expect recognize(double, [first, press_beside(0, 101, 79, 150)]) == gives_up(79, :second_finger)
  expect recognize(double, [first, press_beside(0, 101, 280, 300)]) == gives_up(280, :too_far_apart)
  expect recognize(double, [first, press_beside(0, 101, 281, 300)]) == gives_up(280, :no_next_tap)
}

test "only the landings of a gesture's own taps are measured" {
  tap = Tap { count: 2, apart: 100 }
  (drifting, far) = (finger([(0, 100, 100), (80, 91, 100)]), press_beside(0, 400, 150, 170))
  expect recognize(:tap(tap), [drifting, finger([(90, 200, 100), (150, 209, 100)]), far])
    == matches(150)
  expect recognize(:tap(Tap { ..tap, count: 1 }), [press(0, 150), far]) == matches(150)
  expect recognize(:tap(Tap { ..tap, apart: none }), [drifting, far]) == matches(170)
}

test "a hold fires while the finger is still down" {
  hold = Rule.hold(Hold { wait: 500, slop: 10 })
  expect recognize(hold, [press(20, 900)]) == matches(520)
  expect recognize(hold, [press(20, 520)]) == matches(520)
  expect recognize(hold, [press(20, 519)]) == gives_up(519, :lifted_early)
  expect recognize(hold, [slide(0, 10, 500)]) == matches(500)
  expect recognize(hold, [slide(0, 100, 1000)]) == gives_up(101, :strayed)
  expect recognize(hold, [press(0, 900), press(500, 600)]) == gives_up(500, :second_finger)
}

test "a swipe has to go far enough, soon enough and straight enough" {
  swipe = Rule.swipe(Swipe { distance: 25, angle: 45, longest: 250 })
  expect recognize(swipe, [slide(-80, 60, 100)]) == matches(25)
  expect recognize(swipe, [slide(-60, 80, 100)]) == gives_up(25, :off_course)
  expect recognize(swipe, [slide(100, 100, 100)]) == matches(18)
  expect recognize(swipe, [slide(100, 0, 1000)]) == matches(250)
  expect recognize(swipe, [slide(99, 0, 1000)]) == gives_up(251, :too_slow)
  expect recognize(swipe, [slide(24, 0, 100)]) == gives_up(100, :lifted_early)
  expect recognize(swipe, [slide(100, 0, 100), press(9, 50)]) == gives_up(9, :second_finger)
}

fn headings_that_accept(x: Int, y: Int) -> List<Heading> {
  Heading.all.filter(heading => {
    recognize(:swipe(Swipe { heading }), [slide(x, y, 100)]).finding == :matched
  })
}

test "a swipe minds its heading" {
  expect headings_that_accept(-90, 5) == [:sideways, :left]
  expect headings_that_accept(90, 5) == [:sideways, :right]
  expect headings_that_accept(5, -90) == [:vertical, :up]
  expect headings_that_accept(5, 90) == [:vertical, :down]
}

test "a scroll counts only what's along its axis" {
  slant = slide(-80, 60, 100)
  expect recognize(:scroll(Scroll { axis: :vertical, distance: 12 }), [slant]) == matches(20)
  expect recognize(:scroll(Scroll { axis: :sideways, distance: 12 }), [slant]) == matches(15)
  expect recognize(:scroll(Scroll { axis: :free, distance: 12 }), [slant]) == matches(12)
  expect recognize(:scroll(Scroll { distance: 61 }), [slant]) == gives_up(100, :lifted_early)
  expect recognize(:scroll(Scroll { distance: 12 }), [slant, press(1, 9)]) == matches(20)
}

test "a pinch counts from when its second finger lands" {
  pinch = Rule.pinch(Pinch { distance: 12 })
  (opening, closing) = (slide(100, 0, 100), slide(-100, 0, 100))
  thumb = finger([(30, 20, 150), (90, 20, 150)])
  expect recognize(pinch, [opening, thumb]) == matches(42)
  expect recognize(pinch, [closing, thumb]) == matches(42)
  expect recognize(pinch, [opening, thumb.retimed(1, 41)]) == gives_up(41, :lifted_early)
  expect recognize(pinch, [slide(0, 0, 60), thumb]) == gives_up(60, :lifted_early)
  expect recognize(pinch, [opening]) == gives_up(100, :no_second_finger)
  expect recognize(pinch, [opening, thumb.delayed(70)]) == gives_up(100, :no_second_finger)
}
