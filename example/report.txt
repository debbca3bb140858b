Point  Configuration  Status    Details
C1     clean          accepted  run 1, 101 s to 106 s, 6 samples; run 2, 208 s to 213 s, 6 samples
C2     clean          accepted  run 1, 108 s to 113 s, 6 samples
C3     clean          doubtful  lift is 5.083333333 higher (limit 2) in run 1, 115 s to 120 s, than in run 2, 201 s to 206 s
C4     clean          missing   steady for only 2 of 5 samples
C5     clean          accepted  run 1, 101 s to 106 s, 6 samples; run 2, 208 s to 213 s, 6 samples
F1     flaps 20       accepted  run 3, 1001 s to 1006 s, 6 samples
F2     flaps 20       doubtful  run 4, 1201 s to 1206 s: lift zero drifted by 0.9 (limit 0.5) from 1100 s to 1300 s
F3     flaps 20       missing   steady for only 0 of 5 samples; blank or out of range: lift
F4     flaps 20       missing   never on target

4 accepted, 2 doubtful, 3 missing.

Repeat in clean:
  C3  speed 30, alpha 8   doubtful
  C4  speed 30, alpha 16  missing

Repeat in flaps 20:
  F2  speed 30, alpha 4   doubtful
  F3  speed 45, alpha 8   missing
  F4  speed 45, alpha 12  missing
