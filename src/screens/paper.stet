// The review, as a page of the local paper.
import extra/term_ui as ui
import /src/game { Game }
import /src/review { Origin }
import /src/show { Show }
import /src/village
import ./key_guide { KeyGuide }
import ./palette
import ./wording

const scroll_name = "review"

pub fn draw(evening: Show, last_night_points: Int?) {
  stars = review.stars(evening.points())
  rating = "★".repeat(stars) + "☆".repeat(5 - stars)
  ui.label("~ The {village.name} Bugle ~", style: palette.muted, align: :center)
  ui.label(review.headline(stars), style: palette.strong, align: :center)
  ui.label(
    "{rating}  {score(evening.points(), last_night_points)}",
    style: palette.notable,
    align: :center,
  )
  ui.separator()
  ui.scroll(scroll_name, () => {
    if evening.receptions.is_empty() { ui.text("The comic told no jokes. The raffle began early.") }
    for at, reception in evening.receptions {
      points = wording.format_points(reception.points())
      callback = if reception.is_callback { " (callback)" } else { "" }
      ui.label("{at + 1}. {reception.joke.title()} ({points}){callback}", style: palette.heading)
      mentions = review.mentions(evening, at)
      for mention in mentions.filter(each => not each.origins.is_empty()) {
        paragraph(mention.summary, mention.origins)
      }

      unamused = mentions.filter(each => each.origins.is_empty()).map(each => each.summary)
      if not unamused.is_empty() { ui.text(unamused.join(" "), style: palette.muted) }
      for go_between in review.go_betweens(evening, at) {
        paragraph(go_between.summary(), go_between.origins)
      }

      ui.label("")
    }
  })
}

pub fn handle_keys(edit state: Game) -> KeyGuide {
  var keys: KeyGuide = [("↑↓", "scroll"), ("PgUp/PgDn", "turn the page")]
  if state.can_stay() {
    keys.push(("s", "stay another day"))
    if ui.is_pressed(:char('s')) { state.question = :second_day }
  }

  if ui.is_pressed(:char('p')) { state.question = :new_game }
  keys + [("p", "play again"), ("q", "quit")]
}

// A widget forgets how far it was scrolled as soon as a frame leaves it out. So whatever covers the
// paper draws this in its place, which can't be seen or scrolled.
pub fn keep_place() {
  ui.scroll(scroll_name, takes_focus: false, height: :fixed(0), () => {})
}

fn score(points: Int, last_night_points: Int?) -> Text {
  tonight = wording.format_points(points)
  earlier = last_night_points else return tonight
  "{tonight} tonight · {earlier} last night · {points + earlier} in all"
}

fn paragraph(summary: Str, origins: [Origin]) {
  ui.label(summary, style: palette.strong)
  for origin in origins {
    ui.row(() => {
      ui.label("  {origin.story.title}", style: palette.notable, width: :fixed(20))
      ui.text(origin.account, width: :fill)
    })
  }
}
