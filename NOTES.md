# Notes

## Open questions
- SPEC.md doesn't say where actual levels and flows come from. They're read from a file that a
  gauge system appends to. Is there a feed that should be read directly?
- When making room for a flood would take a reservoir under its lower limit, which gives way? The
  advice keeps the limit and accepts the spill. The minimum flow comes before both.

## Rules that must always hold
1. Every litre that's released is in transit, stored or passed downstream.
2. Changing a plan never alters water that's already released, even after a restart.
3. Advice never asks for more than the turbines can take.
4. Advice never cuts the river below its minimum flow.
5. The countdown is right: acting at its end still works, and acting any later doesn't.
6. Making room for a flood never takes a reservoir under its lower limit.
