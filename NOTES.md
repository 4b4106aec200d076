# Notes

## Open questions
- **What does "held equally" mean over several episodes?** It's judged one episode at a time, as the same share of the victims and of the healthy programs. Totals over all episodes could make a location look guilty that never once told the two apart.
- **Does a location that mostly the healthy programs hold "separate" them?** No. Only one that a larger share of the victims holds can explain a stall.
- **Is one program stalling alone an episode?** No, since the brief is about freezing together, and one noisy program would bury the shared cause. `--min-victims 1` says otherwise.

## Rules that must always hold
1. The tool never opens, or even looks up, a file that a watched program holds.
2. One blocked reading doesn't stop the other programs from being sampled, or the report from coming out.
3. A location held equally by victims and healthy programs never outranks one that separates them.
4. Stalls that overlap are in the same episode, no stall is lost, and an episode never spans a time when nobody was stalled.
5. A program is only said to have followed if it was seen working when another had already stalled.
6. A program that couldn't be seen is never counted as healthy, and one whose files couldn't be listed is never counted as holding nothing.
