# Notes

## Open questions
- SPEC.md says "a small set of options", and gives no number. The package works with every
  combination of their values, so `max_configurations` limits those. It's 65,536 (16 flags) unless
  the caller raises it.
- SPEC.md speaks of "allowed" configurations, and doesn't say who allows them. Here the user gives
  one condition that they all meet. What the file does in any other configuration isn't defined.

## Rules that must always hold
1. In every allowed configuration, I get exactly the lines that I tagged for it, in my order.
2. Every guard that's opened is closed.
3. A guard that's always true where it stands is never written.
4. A line that no allowed configuration gets is never written, and nor is a branch that none takes.
5. Neighbors with equivalent conditions share one guard, and exclusive neighbors share one chain.
6. A mistake of mine, such as a misspelled option, is reported, and never gives me a wrong file.
