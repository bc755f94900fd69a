nm,red,amber,lime,green,blue
400,0,0,0.000037,0,0
405,0,0,0.000055,0,0
410,0,0,0.000081,0,0.000002
415,0,0,0.000118,0,0.000014
420,0,0,0.000169,0,0.0001
425,0,0,0.00024,0,0.000548
430,0,0,0.000335,0,0.002315
435,0,0,0.000462,0,0.007529
440,0,0,0.000628,0,0.01884
445,0,0.000001,0.000844,0,0.036275
450,0,0.000001,0.001117,0,0.053743
455,0,0.000002,0.001461,0,0.061267
460,0,0.000004,0.001884,0.000001,0.053743
465,0,0.000007,0.002398,0.000005,0.036275
470,0,0.000013,0.003011,0.000019,0.01884
475,0,0.000022,0.003732,0.000065,0.007529
480,0,0.000037,0.004563,0.000194,0.002315
485,0,0.000062,0.005506,0.00052,0.000548
490,0,0.0001,0.006556,0.001243,0.0001
495,0,0.000158,0.007703,0.002653,0.000014
500,0,0.000246,0.008931,0.005056,0.000002
505,0,0.000373,0.010218,0.008607,0
510,0,0.000554,0.011535,0.013082,0
515,0,0.000807,0.01285,0.017757,0
520,0,0.001148,0.014125,0.021524,0
525,0,0.001599,0.015321,0.023299,0
530,0,0.00218,0.016398,0.022521,0
535,0,0.002907,0.017319,0.01944,0
540,0,0.003795,0.018049,0.014985,0
545,0,0.004847,0.018561,0.010315,0
550,0,0.006059,0.018835,0.006341,0
555,0,0.007411,0.018861,0.003481,0
560,0,0.008871,0.018636,0.001706,0
565,0,0.010391,0.01817,0.000747,0
570,0,0.01191,0.017481,0.000292,0
575,0,0.013359,0.016596,0.000102,0
580,0,0.014663,0.015547,0.000032,0
585,0,0.015749,0.014372,0.000009,0
590,0,0.016553,0.013109,0.000002,0
595,0.000002,0.017026,0.011799,0,0
600,0.000019,0.017137,0.01048,0,0
605,0.000154,0.016879,0.009185,0,0
610,0.000925,0.016269,0.007943,0,0
615,0.004054,0.015345,0.006779,0,0
620,0.012973,0.014163,0.005708,0,0
625,0.030314,0.012792,0.004743,0,0
630,0.051727,0.011306,0.003889,0,0
635,0.064459,0.009779,0.003146,0,0
640,0.058658,0.008277,0.002512,0,0
645,0.038981,0.006855,0.001979,0,0
650,0.018917,0.005556,0.001538,0,0
655,0.006704,0.004407,0.00118,0,0
660,0.001735,0.00342,0.000893,0,0
665,0.000328,0.002598,0.000667,0,0
670,0.000045,0.001931,0.000492,0,0
675,0.000005,0.001404,0.000358,0,0
680,0,0.000999,0.000257,0,0
685,0,0.000696,0.000182,0,0
690,0,0.000474,0.000127,0,0
695,0,0.000316,0.000088,0,0
700,0,0.000206,0.00006,0,0
705,0,0.000132,0.00004,0,0
710,0,0.000082,0.000027,0,0
715,0,0.00005,0.000017,0,0
720,0,0.00003,0.000011,0,0
