shaft 0, ratio 1/1, 426 turns, limit 0.17: healthy
shaft 1, ratio 23/47, 204 turns, limit 0.22: SUSPECT
shaft 2, ratio 437/2491, 68 turns, limit 0.36: healthy
shaft 3, ratio 7429/176861, 12 turns, limit 1.10: untested (too few turns)
fault on shaft 1 at 232.1 degrees: height 1.39, score 37.7
  gear 1, tooth 30
  gear 2, tooth 12
