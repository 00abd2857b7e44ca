import ./encounter { Approach }
import ./track { Track }

// Where the other vessel lies has no part in this rule.
expect ground_text(:port_tack, :sail, :sail).ends_with("the other has it on her starboard side.")

// All that could be asked about one vessel.
data Facts { status: Status, is_small: Bool, passage: vessel.Passage, tack: vessel.Tack, sees: u16 }

fn Facts.vessel(self, name: Str) -> Vessel {
  length: vessel.Length = if @is_small { 12 } else { 90 }
  Vessel { name, status: @status, length, passage: @passage, tack: @tack }
}

fn Facts.bearing(self) -> bearing.Bearing { bearing.Degrees.units(Int(@sees) * 75 % 3600) }

fn answered(pair: Encounter) -> Answer {
  Answer.new(pair) catch _ { panic("every fact was given") }
}

test "the words name the right vessels, and are the same in either order" (
  waters: Waters,
  alba: Facts,
  brig: Facts,
  overtaker: Who?,
  windward: Who,
) {
  pair = Encounter {
    waters,
    first: alba.vessel("Alba"),
    second: brig.vessel("Brig"),
    from_first: alba.bearing(),
    from_second: brig.bearing(),
    overtaker: if overtaker is some(who) { :vessel(who) } else { :neither },
    windward,
  }

  swapped = Encounter {
    waters,
    first: pair.second,
    second: pair.first,
    from_first: pair.from_second,
    from_second: pair.from_first,
    overtaker: if overtaker is some(who) { :vessel(who.other()) } else { :neither },
    windward: windward.other(),
  }

  answer = answered(pair)
  (giving_way, standing_on) = match answer.ruling.verdict {
    :gives_way(:first, _) => ("Alba", "Brig")
    :gives_way(:second, _) => ("Brig", "Alba")
    :neither(_) => ("neither", "neither")
  }

  page = answer_text(answer)
  expect page.count("Gives way") == 1 and page.contains("Gives way   {giving_way}\n")
  expect page.count("Stands on") == 1 and page.contains("Stands on   {standing_on}\n")
  expect page.count("Alba is not to impede Brig")
    == answer.ruling.duties.count(duty => duty.who is :first)
  expect page.count("Brig is not to impede Alba")
    == answer.ruling.duties.count(duty => duty.who is :second)

  other = answered(swapped)
  expect verdict_rows(other) == verdict_rows(answer)
  expect duty_rows(other).sorted_by(row => row.body[..])
    == duty_rows(answer).sorted_by(row => row.body[..])
}

type Word = name | long_name | wide_name | number | line_break

table word_text(word: Word) -> Text {
  :name       => "Petrel"
  :long_name  => "Llanfairpwllgwyngyllgogerychwyrndrobwllllantysiliogogogoch-of-the-Seas"
  :wide_name  => "日本丸"
  :number     => "18(a)(iv):"
  :line_break => "clear\nRule"
}

test "wrapping a row keeps its heading, and every word in order" (words: List<Word>) {
  body = words.map(word => word_text(word)).join(" ")
  page = Row { heading: "Gives way", body }.wrapped()
  expect page.starts_with("  Gives way   ") and page.ends_with("\n")
  expect page[heading_width..].words().list() == body.words().list()
  expect page.lines()[1..].all(line => line.starts_with(" ".repeat(heading_width)))
  expect words.has(:long_name) or page.lines().all(line => unicode.display_width(line) <= 79)
}

test "a vessel's line gives all that's known of her" {
  yacht = Vessel { name: "", status: :sail, length: 9.5, passage: :following, tack: :starboard }
  expect particulars(yacht, :traffic_lane)
    == "sailing, 9.5 m, wind on the starboard side, following the traffic lane"
  expect particulars(Vessel { name: "", status: :power, length: 100 }, :open)
    == "power-driven, 100 m"
  expect particulars(Vessel { ..yacht, track: Track { course: 7.5, speed: 0 } }, :traffic_lane)
    == "{particulars(yacht, :traffic_lane)}, course 007.5°, 0.0 kn"
}

// Brig is on Alba's quarter, heading her way, 3 miles off.
fn plotted_page(cpa: Cpa?) -> Text {
  answer_text(answered(Encounter {
    waters: :open,
    first: Vessel { name: "Alba", status: :power },
    second: Vessel { name: "Brig", status: :sail },
    from_first: 150,
    from_second: 330,
    approach: Approach { range: 3, cpa, safe_distance: 1, first_moves: 180, second_moves: 0 },
  }))
}

test "a plotted pair's figures follow its bearings" {
  expect plotted_page(Cpa { distance: 0.5, time: 52 }).contains(
    "from Brig\n  Range       3.00 nm\n  CPA         0.50 nm in 52.0 min\n  Risk        yes\n"
  )
  expect plotted_page(none).contains("  CPA         not closing\n  Risk        no\n  Gives way")
}

test "nothing is assumed of a pair that the plot shows to be overtaking" {
  expect not plotted_page(Cpa { distance: 1.5, time: 52 }).contains("Assumes")
  expect plotted_page(none).contains("Assumes")
}
