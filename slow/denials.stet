// Checks that denials don't give the tenor away in hard cases, and that those start promptly. It
// times them, so optimize it:
//
//     stet build slow/denials.stet -o tmp/denials && tmp/denials
import cores
import random
import /src/generator
import /src/wording

data Witness { is_tenor: Bool, denials: Size }
data Sample { witnesses: List<Witness>, wait: Duration }

fn sample_case(number: Int) -> Sample {
  start = Clock.monotonic()
  made = generator.generate(:hard, number)  // This panics unless the case has just one answer.
  wait = Clock.monotonic() - start
  if not made.kinds().has(:supposition) { panic("hard case {number} needs no supposition") }

  tenor = made.work_out_answer().tenor
  denials = made.remarks.filter(remark => {
    words = wording.quote(remark)
    words.contains("wasn't") or words.contains("no lower than")
  })

  witnesses = List.filled_by(9, singer => Witness {
    is_tenor: singer == tenor,
    denials: denials.count(remark => remark.speaker == singer),
  })

  Sample { witnesses, wait }
}

fn percent_denying(witnesses: [Witness]) -> F64 {
  100.0 * F64(witnesses.count(witness => witness.denials > 0)) / F64(witnesses.size)
}

fn check_denials(witnesses: [Witness]) {
  tenors = percent_denying(witnesses.filter(witness => witness.is_tenor))
  altos = percent_denying(witnesses.filter(witness => not witness.is_tenor))
  with_two = witnesses.filter(witness => witness.denials == 2)
  tenors_with_two = with_two.count(witness => witness.is_tenor)
  Console.print(
    "  {tenors.to_fixed(1)}% of tenors make a denial, and {altos.to_fixed(1)}% of altos."
  )
  Console.print("  A singer with two is the tenor {tenors_with_two} times in {with_two.size}.")

  if tenors == 0.0 or altos == 0.0 { panic("both tenors and altos should make denials") }
  if (tenors - altos).abs() > 8.0 { panic("the shares are more than eight points apart") }
  if 5 * tenors_with_two > with_two.size { panic("two denials point to the tenor too often") }
}

fn check_waits(take waits: List<Duration>) {
  waits.sort()
  (typical, longest) = (waits[waits.size / 2], waits[waits.size - 1])
  Console.print("  A typical case took {typical.ms()} ms, and the slowest {longest.ms()} ms.")
  if typical > 500ms or longest > 5s { panic("the cases start too slowly") }
}

fn check_cases(title: Str, numbers: [Int]) {
  Console.print(title)
  samples = cores.map(numbers, sample_case)
  check_denials(samples.flat_map(sample => sample.witnesses))
  check_waits(samples.map(sample => sample.wait))
}

fn main() {
  seed = Random.below(1_000_000)
  var rng = random.new(seed)
  check_cases("1000 fresh cases, seed {seed}", List.filled_by(1000, _ => rng.between(1, 999_999)))
  check_cases("Hard cases 1 to 1000", List.filled_by(1000, at => at + 1))
}
