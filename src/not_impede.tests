import ./encounter { Waters }
import ./vessel { Status, Vessel }

fn craft(status: Status, length: Length? = none, passage: Passage? = none) -> Vessel {
  Vessel { name: "", status, length, passage }
}

// Lists the duties as in "first deep_draft".
fn owed(waters: Waters, first: Vessel, second: Vessel) -> Text {
  pair = Encounter { waters, first, second, from_first: 40, from_second: 320 }
  duties(pair).map(duty => "{duty.who.name} {duty.rule.name}").join(", ")
}

test "in a channel, small means less than 20 meters" {
  ship = craft(:power, 180, :confined)
  expect owed(:narrow_channel, craft(:power, 19.99, :following), ship)
    == "first small_or_sail_in_channel"
  expect owed(:narrow_channel, craft(:power, 20, :following), ship) == ""
  expect owed(:narrow_channel, craft(:power, none, :following), ship) fails :length(:first)
}

test "a sailing vessel's length doesn't matter" {
  yacht = craft(:sail, each(none, 12, 100), :following)
  expect owed(:narrow_channel, yacht, craft(:power, none, :confined))
    == "first small_or_sail_in_channel"
  expect owed(:narrow_channel, yacht, craft(:power, none, :following)) == ""
  expect owed(:traffic_lane, yacht, craft(:power, none, :following))
    == "first small_or_sail_in_lane"
  expect owed(:traffic_lane, yacht, craft(:power, none, :crossing)) == ""
  expect owed(:traffic_lane, yacht, craft(:sail)) == ""
}

test "a fishing vessel mustn't impede anyone in a channel, or anyone following a lane" {
  trawler = craft(:fishing, 30, :following)
  expect owed(:narrow_channel, craft(:sail, 8, :crossing), trawler) == "second fishing_in_channel"
  expect owed(:traffic_lane, craft(:power, 90, :following), trawler) == "second fishing_in_lane"
  expect owed(:traffic_lane, craft(:power, 90, :crossing), trawler) == ""
}

test "every duty that applies is listed" {
  expect owed(:narrow_channel, craft(:fishing, 12, :crossing), craft(:constrained, 300, :confined))
    == "first small_or_sail_in_channel, first fishing_in_channel, first crossing_channel, "
      + "first deep_draft"
}

test "all but NUC and RAM vessels avoid impeding one constrained by her draft" {
  deep = craft(:constrained)
  expect owed(:open, craft(each(:power, :sail, :fishing)), deep) == "first deep_draft"
  expect owed(:open, craft(each(:restricted, :not_under_command)), deep) == ""
  expect owed(:open, deep, deep) == "first deep_draft, second deep_draft"
}
