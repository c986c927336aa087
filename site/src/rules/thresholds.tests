test "a setting changes its own number and no other" (rule: Rule, wanted: i16) {
  for (setting, _) in thresholds(rule) {
    after = thresholds(adjusted(rule, setting, wanted))
    expect after.has((setting, some(Int(wanted).clamp(setting.least, setting.most))))
    expect thresholds(rule)
      .all(it => it.0 == setting or after.has(it) or (setting is :count and it.0 is :gap | :apart))
  }
}

test "every value of a threshold can be set, and setting the present one does nothing" (
  rule: Rule,
) {
  expect tunable(rule).size == thresholds(rule).count(it => it.0 is not :count)
  for (setting, present) in tunable(rule) {
    expect tuned(rule, setting, present) == rule
    for value in [setting.least, setting.most, setting.highest()] {
      expect tunable(tuned(rule, setting, value))
        == tunable(rule).map(it => if it.0 == setting { (setting, value) } else { it })
    }
  }
}
