test "a setting changes its own number and no other" (rule: Rule, wanted: i16) {
  for (setting, _) in thresholds(rule) {
    after = thresholds(adjusted(rule, setting, wanted))
    expect after.has((setting, some(Int(wanted).clamp(setting.least, setting.most))))
    expect thresholds(rule)
      .all(it => it.0 == setting or after.has(it) or (setting is :count and it.0 is :gap | :apart))
  }
}
