// The street that's open, and all that follows from it.
import ./example { example_street }
import ./rules/comparison { Section, compare }
import ./rules/decisions { Remedy }

pub var street = example_street()
pub live sections = compare(@street)
pub live differences = @sections.filter(section => section.verdict() == :differs)
pub live unsurveyed = comparison.unsurveyed(@street)

pub fn decide(difference: Section, remedy: Remedy?) {
  decisions.decide(edit @street, difference, remedy)
}
