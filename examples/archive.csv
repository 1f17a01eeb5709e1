# Made-up magnitudes from the year before, already corrected.
bjd,brightness,uncertainty
2460809.37732,8.016,0.03
2460810.50259,7.974,0.05
2460813.42451,7.911,0.05
2460815.53978,7.921,0.15
2460829.37858,7.535,0.02
2460831.42763,7.932,0.03
2460835.51742,7.969,0.05
2460839.53708,7.753,0.02
2460845.46618,7.309,0.03
2460856.42527,7.950,0.05
2460859.46524,7.341,0.02
2460873.50996,7.879,0.05
2460877.35506,7.955,0.02
2460880.52961,7.208,0.02
2460888.39020,7.384,0.15
2460891.48878,7.869,0.03
2460893.50140,7.223,0.02
2460897.51387,7.254,0.05
2460902.46256,7.650,0.15
2460903.41599,7.930,0.02
2460904.35460,7.215,0.05
2460907.43070,7.866,0.15
2460914.36492,7.822,0.05
2460929.37423,7.447,0.03
2460931.50892,7.151,0.15
2460932.46018,7.825,0.05
2460934.39164,7.252,0.05
2460936.54840,7.422,0.15
2460947.36944,7.272,0.05
2460948.41266,7.499,0.05
