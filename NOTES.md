# Notes

## Open questions
- **Do the spec's rules bind the old controller too?** They're taken as the replacement's. The old
  one breaks rules 3 and 4, in the parts that are being replaced.
- **Does "reads" mean before or after the filter?** After. So the pump runs on for the 8 seconds that
  the filter takes to believe a switch, and a stuck switch is believed.
- **When can't the underground tank be used?** When it reads empty, or has a fault.
- **Is the borewell "chosen" once for a run, or all through it?** All through it, which is the
  stricter reading. The replacement stops it as soon as the underground tank can be used again.
- **Does time without power count as rest?** No. The controller has no clock that runs through a
  cut, so it can't tell a flicker from an hour.
- **Whose pump moves the water?** The old controller's, since the replacement is its shadow. Both see
  the same switches, so the replacement's timeline is what it would have ordered.

## Rules that must always hold
1. The pump never runs while its source reads empty or the roof tank reads full.
2. A power cut never clears a fault.
3. A power cut never shortens a required rest.
4. The borewell is chosen only when the underground tank can't be used.
5. When the roof needs water and nothing forbids pumping, the pump runs.
6. Every disagreement is reported, with a history that really shows it.
