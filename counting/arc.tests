import ./made_up { trace_of, turning_points }

test "an arc's span is how far a turn goes, to within a tenth, though it passes the horizontal" {
  degrees = each(80.0, 120.0, 160.0)
  (_, arc) = trace_of(turning_points([(1.5, degrees), (0.5, 0.0), (1.5, -degrees)]))
  expect (F64(arc.span) * 0.0573 - degrees).abs() <= degrees / 10.0
}

test "a turn that's just off home the other way is at its start" {
  (_, arc) = trace_of(turning_points([(1.5, 120.0), (1.5, -120.0)]))
  behind = turning_points([(1.5, -20.0)]).last() else panic("the arm moved")
  expect arc.is_behind(behind.point) and arc.place_of(behind.point).least == 0
}

test "the quick arc cosine is within a thousandth of a radian" (thousandths: i16) {
  weight = F32(thousandths) / 32_768.0
  expect (F32(angle_with(weight)) - 1000.0 * weight.acos()).abs() <= 1.1
}
