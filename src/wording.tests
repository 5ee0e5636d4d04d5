import ./generator
import ./reasoning { Move }
import ./samples { denial, remark, stands, tenor_among }

test quote {
  remark(0, 0, :beside, 1)    => "I stood beside Bea."
  remark(2, 1, :behind, 2)    => "Bea stood directly behind me."
  remark(0, 3, :just_left, 4) => "Dot stood just left of Eve."
  remark(0, 5, :below, 6)     => "Fay stood somewhere below Gus."
  denial(7, 7, :beside, 8)    => "I wasn't beside Ivy."
  denial(0, 1, :just_left, 2) => "Bea wasn't just left of Cal."
  denial(0, 1, :behind, 2)    => "Bea wasn't directly behind Cal."
  denial(0, 1, :below, 0)     => "Bea stood no lower than me."
}

test clause {
  stands(0, [])                         => "Ada has nowhere to stand"
  stands(0, [4])                        => "Ada is at 5"
  stands(1, [0, 1, 8])                  => "Bea is at 1, 2 or 9"
  stands(2, [0, 1, 2])                  => "Cal is in the back row"
  stands(2, [3, 4, 5])                  => "Cal is in the middle row"
  stands(2, [0, 1, 2, 3, 4, 5])         => "Cal isn't in the front row"
  stands(2, [0, 3, 6])                  => "Cal is in the left column"
  stands(2, [0, 2, 3, 5, 6, 8])         => "Cal isn't in the center column"
  stands(2, [2, 5, 8])                  => "Cal is in the right column"
  stands(3, [1, 2, 3, 4, 5, 6, 7])      => "Dot isn't at 1 or 9"
  tenor_among([])                       => "nobody is the tenor"
  tenor_among([8])                      => "Ivy is the tenor"
  tenor_among([0, 4])                   => "Ada or Eve is the tenor"
  tenor_among([0, 1, 2, 3, 4, 5, 6])    => "Hal and Ivy are altos"
  tenor_among([0, 1, 2, 3, 4, 5, 6, 7]) => "Ivy is an alto"
}

const said: List<Remark> = [
  remark(0, 0, :beside, 1),
  remark(0, 2, :below, 3),
  remark(1, 1, :behind, 2),
]

// Bea is known to be the tenor. The step's own fact isn't part of its argument.
fn argued(move: Move, trail: List<Step> = []) -> Text {
  step = Step { move, fact: stands(0, [0]), tenor: 1 }
  argument(said, Deduction { step, remarks: move.remarks(), earlier: [], trail }).join(" ")
}

test "each move has its own argument" {
  expect argued(:last_spot(0)) == "Ada's other options are gone."
  expect argued(:last_singer(0, 8)) == "Nobody else can be at 9."
  expect argued(:follow([0, 2], 1))
    == "A1 is true: Ada stood beside Bea. B1 is false: Bea wasn't directly behind Cal."
  expect argued(:clash([1])) == "A2 can't be true."
  expect argued(:clash([0, 2])) == "A1 and B1 can't both be true."
  expect argued(:clash([0, 1, 2])) == "A1, A2 and B1 can't all be true."
  expect argued(:vouch([2])) == "B1 can't be false."
  expect argued(:vouch([0, 1])) == "A1 and A2 can't both be false."
  expect argued(:vouch([2, 0]))
    == "If B1 were false, A1 would be too. Only one singer lies, so B1 is true."
  expect argued(:block(0, 4))
    == "A1 is true: Ada stood beside Bea. Eve has to leave room for Ada and Bea."
  expect argued(:crowd(nine.of([0, 2]), 3)) == "Ada and Cal have only 2 spots between them."
}

test "a supposition spells out its trail" {
  link = Step { move: :follow([2], 2), fact: stands(2, []), tenor: 1 }
  expect argued(:suppose(tenor_among([1]), [link.move]), [link])
    == "Suppose that Bea is the tenor. B1 is false, so Cal has nowhere to stand. That is impossible."
}

test "a hint names exactly the remarks and deductions that were checked" {
  current = generator.generate(each(:easy, :medium, :hard), each(3, 5))
  for at, deduction in current.deductions {
    shown = hint(current.remarks, current.deductions, at)
    for id in 0..current.remarks.size {
      is_named = shown.argument.any(line => line.contains(remark_label(current.remarks, id)))
      expect is_named == deduction.remarks.has(id)
    }

    expect shown.earlier == deduction.earlier.map(
      cited => "#{cited + 1} {hint(current.remarks, current.deductions, cited).conclusion}"
    )
  }
}
