nm,red,amber,lime,green,blue
400,0,0,0.000036,0,0
405,0,0,0.000054,0,0
410,0,0,0.000081,0,0
415,0,0,0.000119,0,0.000006
420,0,0,0.000172,0,0.000062
425,0,0,0.000247,0,0.00048
430,0,0,0.000349,0,0.002624
435,0,0,0.000486,0,0.010139
440,0,0,0.000667,0,0.0277
445,0,0,0.000904,0,0.053512
450,0,0.000001,0.001207,0,0.073099
455,0,0.000002,0.001591,0,0.070609
460,0,0.000003,0.002067,0.000001,0.048228
465,0,0.000006,0.00265,0.000003,0.023293
470,0,0.000012,0.003349,0.000015,0.007955
475,0,0.000021,0.004175,0.000057,0.001921
480,0,0.000036,0.005133,0.000197,0.000328
485,0,0.000061,0.006224,0.000588,0.00004
490,0,0.000101,0.007443,0.001539,0.000003
495,0,0.000163,0.008778,0.003514,0
500,0,0.000257,0.010209,0.007009,0
505,0,0.000398,0.011711,0.01221,0
510,0,0.000601,0.013249,0.018578,0
515,0,0.000887,0.014783,0.024686,0
520,0,0.00128,0.016266,0.02865,0
525,0,0.001805,0.017653,0.029041,0
530,0,0.002489,0.018894,0.02571,0
535,0,0.003355,0.019943,0.019879,0
540,0,0.00442,0.020761,0.013424,0
545,0,0.005692,0.021315,0.007918,0
550,0,0.007165,0.021583,0.004078,0
555,0,0.008816,0.021553,0.001835,0
560,0,0.010603,0.021227,0.000721,0
565,0,0.012465,0.020618,0.000247,0
570,0,0.014324,0.019751,0.000074,0
575,0,0.016089,0.018659,0.000019,0
580,0,0.017664,0.017386,0.000004,0
585,0,0.018957,0.015976,0.000001,0
590,0,0.019886,0.014478,0,0
595,0.000009,0.020391,0.012941,0,0
600,0.000121,0.020437,0.011407,0,0
605,0.001072,0.020023,0.009917,0,0
610,0.006198,0.019174,0.008502,0,0
615,0.02335,0.017948,0.007189,0,0
620,0.057345,0.016422,0.005995,0,0
625,0.091812,0.014687,0.004931,0,0
630,0.095825,0.01284,0.004,0,0
635,0.065199,0.010972,0.0032,0,0
640,0.028919,0.009164,0.002524,0,0
645,0.008362,0.007482,0.001964,0,0
650,0.001576,0.005971,0.001507,0,0
655,0.000194,0.004658,0.001141,0,0
660,0.000016,0.003552,0.000851,0,0
665,0.000001,0.002647,0.000627,0,0
670,0,0.001929,0.000455,0,0
675,0,0.001373,0.000326,0,0
680,0,0.000956,0.00023,0,0
685,0,0.00065,0.00016,0,0
690,0,0.000433,0.00011,0,0
695,0,0.000281,0.000075,0,0
700,0,0.000179,0.00005,0,0
705,0,0.000111,0.000033,0,0
710,0,0.000067,0.000021,0,0
715,0,0.00004,0.000014,0,0
720,0,0.000023,0.000009,0,0
