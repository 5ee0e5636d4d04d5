// Reads remarks and hints back from the screen, and checks what they say.
import ../app { App }
import ../choir { Remark }
import ../facts { Fact }
import ../nine
import ../reader
import ../reasoning { Grade, Kind }
import ./player { Player, panel_top, panel_words, starred, testimony_end, testimony_top }

fn sentences(text: Str) -> List<Text> {
  text.split('.').map(part => "{part.trim()}").filter(part => not part.is_empty())
}

// Reads the remarks from a screen that has no tiles on it.
fn remarks_on(screen: Str) -> List<Remark> {
  var remarks = List<Remark>()
  for speaker, line in screen.lines()[testimony_top..testimony_end] {
    for place, part in sentences(line.trim_prefix(" {reader.names[speaker]}?")) {
      expect reader.labels_in(part) == [2 * speaker + place]
      remarks.push(Remark { speaker, statement: reader.statement(part[2..], speaker) })
    }
  }

  remarks
}

// Reads the hint on a screen that's tall enough for all of it. Returns its conclusion, once that's
// been argued from the remarks on the screen and the conclusions of earlier hints.
fn read_hint(screen: Str, earlier: [Fact]) -> Fact {
  lines = screen.lines()
  (body, footnotes) = panel_words(lines[panel_top + 1..lines.size - 1]).cut_text("It builds on:")
  cited = sentences(footnotes else "").map(footnote => {
    (label, some(words)) = footnote.cut(' ') else panic("no such footnote: {footnote}")
    number = label.trim_prefix("#").to_int() else panic("no such hint: {label}")
    expect reader.fact(words) == earlier[number - 1]
    earlier[number - 1]
  })

  said = sentences(body)
  conclusion = reader.fact(said[0])
  reader.expect_convincing(said[1..], conclusion, remarks_on(screen), cited)

  expect starred(screen) == if conclusion is :stands(_, spots) { spots } else { nine.nothing }
  conclusion
}

test "a player who has only the screen can check each sentence of each hint" {
  set_time_limit(5m)
  (grade, count) = each((Grade.easy, 10), (:medium, 40), (:hard, 8))
  var numbers = List.filled_by(count, number => number), titles = Set<Text>()
  if grade is :medium { numbers.push(173) }  // Only one case in several hundred takes crowding.
  for number in numbers {
    var player = Player(App.new(grade, number), (80, 50)), facts = List<Fact>()
    case = copy player.state.game.case
    expect remarks_on(player.screen()) == case.remarks
    for at, deduction in case.deductions {
      player.type_in("?")
      screen = player.screen()
      titles.add(panel_words([screen.lines()[panel_top]]).trim_prefix("Hint #{at + 1}: "))
      facts.push(read_hint(screen, facts))
      expect facts[at] == deduction.step.fact
    }
  }

  // The cases are enough to have every kind of reasoning in them.
  for kind in Kind.all {
    if kind.grade == grade { expect titles.has(kind.title) }
  }
}
