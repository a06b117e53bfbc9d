// The phrases that the weekly report and the answers to orders share.
import ./marsh { Channel, Marsh, Place, Pool, Site }
import ./prose
import ./season { Season }

pub fn dammed(season: Season, channel: Channel) -> Text {
  "Dammed: {channel_name(channel)}, through week {season.last_week_of_dam(channel)}."
}

pub fn channel_name(channel: Channel) -> Text {
  "{channel.upper.title} to {place_name(channel.lower)}"
}

fn place_name(place: Place) -> Str {
  match place {
    :creek => "the creek"
    :pool(site) => site.title
  }
}

pub fn depth(pool: Pool) -> Text { "{pool.shown_cm()} cm" }

pub fn lasting(marsh: Marsh, site: Site) -> Text {
  marsh.weeks_of_water(site).with_noun("week", "weeks")
}

pub fn frogs(weights_mg: [Size]) -> Text {
  "{weights_mg.size.with_noun("frog", "frogs")} of {prose.weight_range(weights_mg)}"
}

pub fn tadpoles(weights_mg: [Size]) -> Text {
  "{weights_mg.size.with_noun("tadpole", "tadpoles")} of {prose.weight_range(weights_mg)}"
}
