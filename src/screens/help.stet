// The title page, which also says how to play.
import extra/term_ui as ui
import /src/act
import /src/show
import /src/village
import ./palette

pub fn draw() {
  ui.column(gap: 1, padding: (3, 0), () => {
    ui.label("Y O U   H A D   T O   B E   T H E R E", style: palette.notable, align: :center)
    ui.text(
      "You (@) are a traveling comic, booked for seven tonight in {village.name}, where "
        + "people only laugh at each other."
    )
    advice(
      "Collect",
      "A red sign means that a mishap is coming. Be there to see it, or ask (a) someone who "
        + "has news. The clock moves only when you do.",
    )
    advice(
      "Spread",
      "Tell (t) a story, and everyone in the lit area hears it. They gossip too, and after "
        + "{show.too_often} hearings they're sick of it.",
    )
    advice(
      "Write",
      "Pair stories into up to {act.max_jokes} jokes in your notebook (n). You can reuse a "
        + "story, but each joke is one more hearing of it.",
    )
    advice(
      "Perform",
      "Those who know both halves laugh first: 2 points each, or 3 if the halves share a "
        + "theme. They whisper one half to each puzzled neighbor, and a late laugh is 1 point. "
        + "Anyone who is sick of either half groans, which costs you 2.",
    )
    advice(
      "Stay",
      "After one show you can stay (s) for a second day. Nobody forgets, so last night's jokes "
        + "are out. A callback pairs a mishap from each day, and each first laugh at it earns 1 "
        + "point more.",
    )
  })
}

fn advice(heading: Str, body: Str) {
  ui.row(() => {
    ui.label(heading, style: palette.heading, width: :fixed(9))
    ui.text(body, width: :fill)
  })
}
