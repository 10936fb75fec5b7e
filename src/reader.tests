// Reads the paper off the screen, as a player would.
import extra/term_ui as ui
import ./people
import ./screens/paper
import ./show { Show }

// One line of an account, and the name that it's printed under, which is "you" for the comic.
pub data Step { name: Text, title: Text, account: Text }

// What's printed under one joke. `lines` begins with its heading.
pub data Article { lines: List<Text>, steps: List<Step> }

// Returns the whole paper, at the 79 columns that a screen of 80 leaves beside the scroll bar.
fn page(evening: Show) -> Text {
  var session = ui.Session.new((79, 250))
  session
    .render((edit provider) => with ui.View = edit provider { paper.draw(evening, none) })
    .text()
}

// Returns what's under the joke with that number.
pub fn article(evening: Show, number: Size) -> Article { read_article(page(evening), number) }

// This expects every indented line to be a whole step, so an account that wraps fails it.
fn read_article(page: Str, number: Size) -> Article {
  all_lines = page.lines()
  top = all_lines.find_where(line => line.starts_with("{number}. ")) else panic("no such joke")
  size = all_lines[top..].find_where(line => line.is_empty()) else panic("the joke is cut off")
  lines = all_lines[top..top + size].map(line => "{line}")

  var steps = List<Step>(), name = ""
  for line in lines[1..] {
    if line.starts_with("  ") {
      step = Step { name, title: line[2..20].trim(), account: line[20..] }
      expect not step.title.is_empty()
      steps.push(step)
    } else {
      name = if line.starts_with("You ") { "you" } else { line.cut(' ').0 }
    }
  }

  Article { lines, steps }
}

// Panics unless that step is printed exactly once.
pub fn Article.account(self, name: Str, title: Str) -> Text {
  [step] = @steps.filter(each => each.name == name and each.title == title) else {
    panic("{name} doesn't have one account of {title}")
  }

  step.account
}

// Looks up each teller in turn, and returns their steps as far as an eyewitness's.
pub fn Article.trail(self, name: Str, title: Str) -> List<Step> {
  var steps = List<Step>(), person: Text = name
  loop {
    account = @account(person, title)
    steps.push(Step { name: person, title, account })
    expect steps.size <= @steps.size
    if account.starts_with("saw it ") { return steps }
    person = account.cut_text(" from ").1 else panic("it names a teller")
  }
}

// Expects each joke's own lines to trace both halves of every laugh to an eyewitness, with no step
// printed twice, and none that's off those trails.
pub fn expect_traced(evening: Show) {
  text = page(evening)
  for at, reception in evening.receptions {
    printed = read_article(text, at + 1)
    var needed = Set<Step>()
    for resident in people.Resident.all.filter(one => reception.of(one).is_laugh()) {
      for half in reception.joke.halves() {
        needed.extend(printed.trail(resident.label, half.title))
      }
    }

    expect printed.steps.size == needed.size
  }
}
