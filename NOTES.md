# Notes

## Open questions
- **Which files are results?** The program doesn't start the simulator, so it goes by what it finds.
  Any file that it didn't put in a variant is a result, and so is a change to a file that the plan
  lists under `writes`. So it can't notice an input that someone adds by hand, or a hand edit of a
  file that the simulator writes too. Nor can it tell a finished run from one that crashed.
- **What is a setting?** The spec names no format. It's taken to be a `key = value` line in a text
  file, under an optional `[section]`. A file in any other format can be replaced whole.
- **Is the simulator an input?** Only if it's in the base folder.

## Rules that must always hold
1. A file that the simulator writes is never shared, with another variant or with the base folder.
2. If two options of one variant set the same value differently, I'm told before any folder is
   built or moved.
3. Results stay with a variant only if all of its inputs are identical to those that produced them.
4. When I change the options, my results follow their inputs. They're never deleted, even if the
   program is killed or the power fails.
5. I get one folder for each permitted combination, and none for a forbidden one.
6. My base folder, my option files and anything else of mine in the tree are never changed.
