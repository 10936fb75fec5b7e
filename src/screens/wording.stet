// The wording that the screens share.
import /src/hearsay { Hearsay }
import /src/stories { Story }

// `with_noun` would say "-1 points".
pub fn format_points(points: Int) -> Text {
  if points == -1 { "-1 point" } else { points.with_noun("point") }
}

pub const age_legend = "* is yesterday's."

// The mark is a character and not a style, so that it shows without color.
pub fn marked_title(talk: Hearsay, story: Story) -> Text {
  "{if talk.happened_yesterday(story) { "*" } else { " " }}{story.title}"
}
