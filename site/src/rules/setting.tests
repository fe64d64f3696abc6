test "a length is read with a point or a comma" {
  expect Setting.stage_width.read("7.5") == 750
  expect Setting.stage_width.read(" 7,55 ") == 755
  expect Setting.stage_width.read("8") == 800
  expect Setting.stage_width.read("4.35") == 435
}

test "thousands may be set apart by a space" { expect Setting.lumens.read("12 000") == 12_000 }

test "what isn't a number in range is refused" {
  typed = each("", "wide", "-3", "0.99", "24.01", "1e300", "NaN", "7.5.1")
  expect Setting.stage_width.read(typed) is none
}

test "a circuit limit is never rounded up" { expect Setting.amps.read("9.6") is none }

test "whatever a field shows reads back" (setting: Setting, setup: Setup) {
  value = setting.get(setup)
  expect setting.read(setting.write(value)) == value
}

test "every value in range reads back, and the next one at each end is refused" {
  for setting in Setting.all {
    for value in setting.least..=setting.most { expect setting.read(setting.write(value)) == value }
    expect setting.read(setting.write(setting.least - 1)) is none
    expect setting.read(setting.write(setting.most + 1)) is none
  }
}
