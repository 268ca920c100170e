import ./grid { square_at }
import ./sample { low_corner }
import ./scenes { is_more_violet, squares_on }
import ./studies { finished, started }

test "the map of peaks has each one's centimeters, and its violet, after the flood has drained" {
  study = finished(scenes.before_storm())
  plain = scenes.without_dye(study)
  for (record, clear_record) in [
    (study.your_floods, plain.your_floods),
    (study.untouched_floods, plain.untouched_floods),
  ] {
    (dyed, clear) =
      (squares_on(draw_peaks(study, record)), squares_on(draw_peaks(plain, clear_record)))
    expect is_more_violet(dyed[low_corner].style.background, clear[low_corner].style.background)
    for square, peak in record.peaks {
      expect dyed[square].marks.trim().to_int()
        == if peak.liters >= 250 { peak.liters / 250 } else { none }
      if peak.liters < 250 { continue }
      is_tinted = is_more_violet(dyed[square].style.background, clear[square].style.background)
      expect is_tinted == (peak.violet_ml >= 2 * peak.liters)
    }
  }
}

test "the map of changes is green where yours is lower, and red where it's higher" {
  (kept, tipped) = (low_corner, square_at(7, 10))
  var study = started(tanks: [kept, tipped])
  study.advance(30 * grid.ticks_per_minute)
  study.set_fix(tipped, none)
  study.advance(1)

  var marks_seen = Set<Text>()
  for square, look in squares_on(draw_change(study)) {
    yours_mm = study.your_floods.peaks[square].liters / 25
    cm = (yours_mm - study.untouched_floods.peaks[square].liters / 25) / 10
    if cm == 0 {
      expect look.marks.to_int() is none
      continue
    }

    // From 10 cm, there's no room for both a sign and a number.
    if cm >= 10 {
      expect look.marks == "++"
    } else {
      expect look.marks.to_int() == if cm > -10 { cm } else { -cm }
    }

    :rgb(red, green, _) = look.style.background else panic("it has no color")
    expect (red > green) == (cm > 0)
    marks_seen.add(if cm >= 10 { "large" } else { look.marks[..1] })
  }

  expect marks_seen == Set.of(["-", "+", "large"])
}

test label {
  1   => " 1"
  99  => "99"
  100 => "++"
}

test change_label {
  -120 => "--"
  -100 => "--"
  -99  => "99"
  -21  => "21"
  -10  => "10"
  -9   => "-9"
  -4   => "-4"
  4    => "+4"
  9    => "+9"
  10   => "++"
  21   => "++"
  120  => "++"
}

test "a change's two characters say whether it's higher, with no color" {
  for cm in 1..=1000 {
    (higher, lower) = (change_label(cm), change_label(-cm))
    expect higher.size == 2 and higher.starts_with("+")
    expect lower.size == 2 and not lower.contains("+")
  }
}
