// The street that's open, and all that follows from it.
import ./example { example_street }
import ./rules/comparison { compare }

pub live street = example_street()
pub live sections = compare(@street)
pub live differences = @sections.filter(section => section.verdict() == :differs)
