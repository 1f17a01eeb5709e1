# Made-up magnitudes, timed on Earth.
jd,brightness,uncertainty
2461170.43324,8.024,0.02
2461171.52199,8.001,0.02
2461172.49863,7.011,0.15
2461173.38797,7.703,0.05
2461175.46752,7.985,0.15
2461177.46780,7.250,0.02
2461186.44605,7.532,0.15
2461194.45976,7.317,0.05
2461196.36729,7.605,0.02
2461197.42865,7.134,0.15
2461198.49655,7.426,0.15
2461199.54664,7.409,0.15
2461200.47943,7.915,0.03
2461204.50410,7.913,0.03
2461207.43089,7.612,0.05
2461214.44183,7.325,0.05
2461218.48184,7.615,0.02
2461223.54093,7.501,0.03
2461224.45374,7.457,0.03
2461226.52400,7.990,0.03
2461228.53820,7.061,0.15
2461233.41922,7.892,0.05
2461235.44163,7.463,0.02
2461237.46015,7.556,0.03
2461238.52220,8.000,0.05
2461239.36409,7.303,0.02
2461240.44060,7.201,0.05
2461251.47496,8.020,0.05
2461253.40806,7.314,0.03
2461256.38363,7.393,0.05
2461257.47964,7.198,0.05
2461262.44475,7.408,0.02
2461267.41240,7.901,0.05
2461269.37175,7.231,0.03
2461278.54311,7.571,0.15
2461280.35357,7.954,0.03
2461282.35707,7.178,0.03
2461283.43533,7.348,0.03
2461284.54540,7.459,0.15
2461285.42898,7.966,0.05
2461290.48196,7.833,0.15
2461291.54358,7.412,0.02
2461294.41128,7.530,0.02
2461296.49877,7.590,0.15
2461301.46299,7.855,0.03
2461307.35758,7.240,0.03
2461311.54244,8.125,0.15
2461312.54476,7.562,0.02
2461314.42559,8.041,0.05
2461315.52931,8.021,0.03
