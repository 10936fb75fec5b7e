// you-had-to-be-there [DAY]
//
// Plays the game on the terminal until the player quits.
import cli
import io
import screen_io { ScreenIo }
import terminal
import extra/term_ui as ui
import ./day
import ./forecast
import ./game { Game }
import ./hearsay
import ./show
import ./view

// Nothing writes to the record but a telling, a mishap and a joke, which each have their claims.
claim never uses hearsay.Hearsay.record except [day.Day.speak, day.Day.befall, show.Show.perform]

// Only a new game starts a new record.
claim never uses hearsay.Hearsay.new except [game.Game.new]

// A night passes only when the comic stays.
claim never uses hearsay.Hearsay.pass_night except [game.Game.stay]

// There's one way onto the stage, and one way to perform a joke. A forecast rehearses on a copy,
// which it throws away.
claim never uses show.Show.new except [game.Game.go_on_stage, forecast.outlooks]
claim never uses show.Show.perform except [game.Game.continue_show, forecast.outlooks]

// Wander a village collecting incidents for tonight's comedy act.
data Options {
  day: u64?,  // the number of a day to replay, as shown above its review
}

Options is cli.Cli { day as "DAY" }

// A day that's chosen at random has a number that's short enough to pass on to a friend.
const random_days = 100_000

// How long the program has to finish after a signal such as SIGTERM.
const time_to_stop = 5s

// Takes over the terminal, runs the view until it ends, and then puts the terminal back.
fn run_on_screen(edit state: Game) -> ui.Ending {
  (ending, received) = terminal.full_screen(time_to_stop, screen => with ScreenIo = screen.io() {
    // No key uses Alt, so Esc and a quick second key count as two.
    options = ui.Options { uses_alt: false }
    ui.run(edit state, options, (edit draft, edit provider) => with ui.View = edit provider {
      view.draw(edit draft)
    })
  })

  // If a signal stopped the program, it exits by that signal once main has returned.
  if received is some(signal) { Signals.exit_with_signal(signal) }
  ending
}

fn main() -> u8 {
  options = cli.read<Options>("you-had-to-be-there") catch e { return cli.report(e) }
  var state = Game.new(options.day else u64(Random.below(random_days)))
  state.shows_help = true
  ending = run_on_screen(edit state) catch e {
    return io.report(1, "you-had-to-be-there: can't use the terminal: {e}")
  }

  match ending {
    :quit => 0
    :interrupted => 130  // as a shell reports Ctrl-C
  }
}
