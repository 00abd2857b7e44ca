import ./bearing { Bearing }
import ./encounter { Approach, Overtaker }
import ./plot { Cpa }
import ./track { Miles }
import ./vessel { Status, Vessel }

fn meeting(first: Status, from_first: Bearing, second: Status, from_second: Bearing) -> Encounter {
  Encounter {
    waters: :open,
    first: Vessel { name: "A", status: first },
    second: Vessel { name: "B", status: second },
    from_first,
    from_second,
  }
}

fn told(pair: Encounter, overtaker: Overtaker) -> Verdict {
  verdict(Encounter { ..pair, overtaker })
}

test "an overtaking vessel keeps clear, whatever the statuses" {
  pair = meeting(each(Status.all), 10, each(Status.all), each(180, 190, 247.4))
  expect verdict(pair) fails :overtaker
  expect told(pair, :vessel(:first)) == :gives_way(:first, :overtaking)
  expect told(pair, :neither) == :neither(:not_closing)
}

test "exactly 22.5° abaft the beam is crossing, and any more is overtaking" {
  expect told(meeting(:power, 112.5, :power, 320), :neither) == :gives_way(:first, :crossing)
  expect told(meeting(:power, 112.6, :power, 320), :vessel(:second))
    == :gives_way(:second, :overtaking)
}

test "an overtaking vessel that has drawn abeam doesn't become a crossing one" {
  pair = meeting(:power, 80, :power, 275)
  expect verdict(pair) fails :overtaker
  expect told(pair, :vessel(:second)) == :gives_way(:second, :not_past_and_clear)
  expect told(pair, :neither) == :gives_way(:first, :crossing)
}

test "stern to stern, neither is overtaking" {
  expect verdict(meeting(each(Status.all), 180, each(Status.all), 180)) == :neither(:not_closing)
}

test "power-driven vessels meet and cross" {
  first: Status = each(:power, :constrained)
  second: Status = each(:power, :constrained)
  expect verdict(meeting(first, each(354, 0, 6), second, each(354, 0, 6))) == :neither(:head_on)
  expect verdict(meeting(first, each(0, 6.1, 45), second, 320)) == :gives_way(:first, :crossing)
  expect verdict(meeting(first, 320, second, each(0, 6.1, 45))) == :gives_way(:second, :crossing)
  expect verdict(meeting(first, 20, second, 20)) == :neither(:passing_clear)
  expect verdict(meeting(first, 340, second, 340)) == :neither(:passing_clear)
}

test "courses that converge at all are crossing, and parallel ones aren't" {
  expect told(meeting(:power, 89.9, :power, 270), :neither) == :gives_way(:first, :crossing)
  expect told(meeting(:power, 90, :power, 270), :neither) == :neither(:diverging)
  expect told(meeting(:power, 90, :sail, 270), :neither) == :gives_way(:first, :lower_status)
}

// The first vessel has the second to port, so she'd stand on if both were power-driven.
fn by_status(first: Status, second: Status) -> Verdict { verdict(meeting(first, 320, second, 40)) }

test "Rule 18 comes before the crossing rule" {
  gives_way: Verdict = :gives_way(:first, :lower_status)
  hampered: Status = each(:restricted, :not_under_command)
  expect by_status(each(:power, :constrained), each(:sail, :fishing, hampered)) == gives_way
  expect by_status(:sail, each(:fishing, hampered)) == gives_way
  expect by_status(:fishing, hampered) == gives_way
}

test "hampered vessels of one rank have no order" {
  expect by_status(:fishing, :fishing) == :neither(:unranked)
  expect by_status(each(:restricted, :not_under_command), each(:restricted, :not_under_command))
    == :neither(:unranked)
}

fn sailing(first: Tack, from_first: Bearing, second: Tack, from_second: Bearing) -> Encounter {
  var pair = meeting(:sail, from_first, :sail, from_second)
  pair.first.tack = first
  pair.second.tack = second
  pair
}

test "port tack keeps clear of starboard tack, even head-on" {
  expect verdict(meeting(:sail, 40, :sail, 320)) fails :tack(:first)
  expect verdict(sailing(:port, each(0, 40), :starboard, each(0, 320)))
    == :gives_way(:first, :port_tack)
  expect verdict(sailing(:starboard, 40, :port, 320)) == :gives_way(:second, :port_tack)
}

test "on one tack, the windward vessel keeps clear" {
  expect verdict(sailing(:port, 320, :port, 40)) == :gives_way(:second, :to_windward)
  expect verdict(sailing(:starboard, 320, :starboard, 40)) == :gives_way(:first, :to_windward)
}

test "who's to windward is asked only if the bearings don't show it" {
  pair = sailing(:port, 0, :port, 40)
  expect verdict(pair) fails :windward
  windward: Who = each(Who.all)
  expect verdict(Encounter { ..pair, windward }) == :gives_way(windward, :to_windward)
}

test "an overtaking vessel on starboard tack keeps clear of port tack" {
  expect told(sailing(:starboard, 10, :port, 200), :vessel(:first))
    == :gives_way(:first, :overtaking)
}

// The safe distance is 1 mile. They're closing if they have a CPA. The first moves astern past the
// second.
fn plotted(pair: Encounter, range: Miles, cpa: Miles?, second_moves: Bearing = 0) -> Encounter {
  closest = cpa.map(distance => Cpa { distance, time: 10 })
  approach = Approach { range, cpa: closest, safe_distance: 1, first_moves: 180, second_moves }
  Encounter { ..pair, approach }
}

test "without risk neither gives way, whatever the statuses, and the wind isn't asked about" {
  pair = meeting(each(Status.all), 25, each(Status.all), 295)
  expect verdict(plotted(pair, 4, each(none, 1, 3))) == :neither(:no_risk)
}

test "with risk the bearings decide, but never by Rule 7" {
  expect verdict(plotted(meeting(:power, 25, :power, 295), 4, 0.99))
    == :gives_way(:first, :crossing)
  expect verdict(plotted(meeting(:sail, 25, :sail, 295), 4, 0.99)) fails :tack(:first)
  expect verdict(plotted(meeting(:power, 10, :power, 10), 3, 0.52)) == :neither(:too_close)
  expect told(plotted(meeting(:power, 70, :power, 250), 1, 0.94), :neither) == :neither(:too_close)
}

test "a vessel that's closing from astern is overtaking, at any CPA, unless the other is named" {
  pair = plotted(meeting(each(Status.all), 150, each(Status.all), 330), 3, each(0, 1.5))
  expect verdict(pair) == :gives_way(:second, :overtaking)
  expect told(pair, :vessel(:first)) == :gives_way(:first, :not_past_and_clear)
}

test "a vessel that's closing in the stern sector, but didn't come from it, is like any other" {
  pair = meeting(:power, 150, :power, 330)
  moves: Bearing = each(67.5, 270, 292.5)
  expect verdict(plotted(pair, 3, 0.5, moves)) fails :overtaker
  expect verdict(plotted(pair, 3, 1.5, moves)) == :neither(:no_risk)
}

test "in a plot, overtaking is asked about only with risk, or within the safe distance" {
  abeam = meeting(:power, 80, :power, 275)
  astern = meeting(:power, 150, :power, 330)
  expect verdict(each(plotted(abeam, 4, 0.99), plotted(abeam, 0.99, none))) fails :overtaker
  expect verdict(plotted(astern, 0.99, none)) fails :overtaker
  expect told(plotted(astern, 0.99, none), :vessel(:second)) == :gives_way(:second, :overtaking)
  expect verdict(each(plotted(abeam, 4, 1), plotted(abeam, 1, none), plotted(astern, 1, none)))
    == :neither(:no_risk)
}
