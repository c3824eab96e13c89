import ./made_up { trace_of, turning_points }

test "a turn's halves and its hold are within a fifth of a second, at any height" {
  (degrees, hold) = (each(120.0, 160.0), each(0, 25))
  points = turning_points([(1.0, degrees), (F64(hold) / 25.0, 0.0), (1.6, -degrees)])
  (trail, arc) = trace_of(points)
  places = trail.steps(arc.home.frame, Int.max_value()).map(step => arc.place_of(step.to))
  far = places.max_by(place => place.least) else panic("the arm moved")
  end = places.first_where(place => place.point.frame > 150 and arc.is_settled(place))
    else panic("the arm came home")

  course = Course { start: arc.place_of(arc.home), has_rested: true, far, dipped_at: 0, end }
  halves = Halves.of(course, arc, trail)
  found = [halves.start, halves.far, halves.returning, halves.end]
  for index, frame in [100, 125, 125 + hold, 165 + hold] {
    expect (found[index] - frame).abs() <= 5
  }
}
