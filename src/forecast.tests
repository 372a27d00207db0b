import ./conditions { Meters, ThreeDigits, Wind }
import ./samples { knots }

fn at(hour: Int, minute: Int = 0) -> Moment { Moment.epoch() + 1h * hour + 1m * minute }

fn wind(speed: ThreeDigits) -> Wind { Wind { direction: 270, speed: knots(speed) } }

fn change(kind: Kind, start: Moment, end: Moment, visibility: Meters) -> Change {
  Change { kind, period: Period { start, end }, stated: Stated { visibility: :meters(visibility) } }
}

// Six hours that begin with 5000 m and 10 kt.
fn forecast_with(changes: List<Change>) -> Forecast {
  Forecast {
    validity: Period { start: at(0), end: at(6) },
    initial: Conditions { wind: wind(10), visibility: :meters(5000) },
    changes,
  }
}

fn meters(figure: Figure) -> Int {
  :visibility(visibility) = figure else panic("not a visibility")
  visibility.millimeters() / 1000
}

fn prevailing_meters(forecast: Forecast) -> List<Int> {
  forecast.validity.hours().map(hour => meters(forecast.prevailing(hour.start).figure(:visibility)))
}

fn worst_meters(forecast: Forecast) -> List<Int> {
  forecast.validity.hours().map(hour => meters(forecast.worst_figure_in(hour, :visibility)))
}

test "a temporary change leaves nothing behind" {
  kind = each(Kind.temporary, :chance_30, :chance_40, :temporary_30, :temporary_40)
  forecast = forecast_with([change(kind, at(1), at(3), 800)])
  expect prevailing_meters(forecast) == [5000, 5000, 5000, 5000, 5000, 5000]
  expect worst_meters(forecast) == [5000, 800, 800, 5000, 5000, 5000]
}

test "a gradual worsening counts from its start" {
  forecast = forecast_with([change(:gradual, at(1), at(3), 800)])
  expect prevailing_meters(forecast) == [5000, 5000, 5000, 800, 800, 800]
  expect worst_meters(forecast) == [5000, 800, 800, 800, 800, 800]
}

test "a gradual improvement counts only from its end" {
  forecast = forecast_with([change(:gradual, at(1), at(3), 9000)])
  expect worst_meters(forecast) == [5000, 5000, 5000, 9000, 9000, 9000]
}

test "one gradual change can be worse before in one measure and worse after in another" {
  stated = Stated { wind: wind(40), visibility: :meters(9000) }
  period = Period { start: at(1), end: at(3) }
  forecast = forecast_with([Change { kind: :gradual, period, stated }])
  expect meters(forecast.worst_figure_in(period, :visibility)) == 5000
  expect forecast.worst_figure_in(period, :wind) == :wind(knots(40))
}

test "both sides of an immediate change count in the hour that it splits" {
  forecast = forecast_with([
    change(:immediate, at(1, 59), at(1, 59), 800),
    change(:immediate, at(3, 1), at(3, 1), 9000),
  ])
  expect prevailing_meters(forecast) == [5000, 5000, 800, 800, 9000, 9000]
  expect worst_meters(forecast) == [5000, 800, 800, 800, 9000, 9000]
}

test "an immediate change on the hour doesn't reach into the hour before" {
  forecast = forecast_with([change(:immediate, at(2), at(2), 800)])
  expect worst_meters(forecast) == [5000, 5000, 800, 800, 800, 800]
}

test "a temporary improvement doesn't hide what prevails" {
  forecast = forecast_with([change(:temporary, at(0), at(6), 9000)])
  expect worst_meters(forecast) == [5000, 5000, 5000, 5000, 5000, 5000]
  expect forecast.worst_figure_in(forecast.validity, :visibility)
    == forecast.initial.figure(:visibility)
}
