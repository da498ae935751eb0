# Notes

## Open questions
- **What is "across"?** SPEC.md doesn't say. Here the first and last columns of the lake's size are its banks. The walker starts at the one pontoon on the west bank, and has to reach the one on the east bank.
- **Is one 64-bit word enough for a layout?** SPEC.md asks for bitmasks and gives no sizes. Here a puzzle has at most 64 spans that its planks could lie on, which is about 50 pontoons, and a lake's side is at most 255, so that a coordinate is a byte.

## Rules that must always hold
1. Planks never cross each other.
2. A plank rests on a pontoon at each end, and never passes over one.
3. The stock of each length never changes.
4. The walker lifts only planks that she can reach, and lays them only where she can carry them.
5. Every printed puzzle can be solved in its par.
6. No printed puzzle can be solved in fewer moves than its par.
