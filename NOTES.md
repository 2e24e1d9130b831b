# Notes

## Open questions
- **What does "past its ceiling" mean for a tank that is already past it?** Here, such a tank gets no stock at all until water, or a drain and then water, has brought every nutrient back to its ceiling.
- **When is a drain worth the solution that it wastes?** The spec doesn't say. Here, the grower gives each nutrient a tolerance, and a drain is advised only if a nutrient can't otherwise be brought down to its ceiling, or if the targets are out of reach and draining gets clearly closer.
- **Who may ask?** The spec names no sign-in, so the server answers anyone who can reach its port. It has to be kept on the farm's own network.

## Rules that must always hold
1. Advice never overfills my tank.
2. Advice never doses a nutrient past its ceiling, even partway through, in whatever order the pumps run.
3. Stocks that I marked incompatible never share a dosing step.
4. The predicted result is what the reply's water and whole pulses really make.
5. A dose never leaves my tank further from its targets, unless that is the price of getting under a ceiling.
6. A drain is only ever partial: it never takes the tank below its minimum level.
