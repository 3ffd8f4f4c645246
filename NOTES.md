# Notes

## Open questions about the spec
- It doesn't say whether the rival can be beaten. Here there's always a shorter route with no spill.
- It doesn't say what a spill costs. Here it costs the trip back to the kitchen, and nothing else,
  so a player who spills can still win.

## Rules that must always hold
1. Soup lands exactly where and when the marker promised, whatever I do meanwhile.
2. If my bowl is under the soup when it lands on open floor, I catch it.
3. Every palace can be finished without a spill, in fewer moves than the rival takes.
4. The rival's score is the length of a legal route, which I could type in myself.
5. Nobody walks through a wall. With soup I can't sprint, use a hatch or pass a gargoyle, and with
   an empty bowl I can.
6. A customer is only served from a full bowl, and I've only finished when all of them are.
7. My friend gets the same palace and the same rival from the same seed.
