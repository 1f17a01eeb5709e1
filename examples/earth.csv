# Rough positions, only for this example.
jd,x,y,z
2461160.5,-0.779991,-0.584488,-0.253403
2461165.5,-0.724217,-0.643754,-0.279097
2461170.5,-0.663224,-0.698373,-0.302777
2461175.5,-0.597469,-0.747971,-0.324280
2461180.5,-0.527440,-0.792209,-0.343460
2461185.5,-0.453651,-0.830790,-0.360187
2461190.5,-0.376639,-0.863456,-0.374349
2461195.5,-0.296960,-0.889993,-0.385854
2461200.5,-0.215182,-0.910227,-0.394626
2461205.5,-0.131890,-0.924028,-0.400610
2461210.5,-0.047670,-0.931312,-0.403768
2461215.5,0.036881,-0.932036,-0.404082
2461220.5,0.121171,-0.926203,-0.401553
2461225.5,0.204608,-0.913857,-0.396200
2461230.5,0.286606,-0.895088,-0.388063
2461235.5,0.366590,-0.870026,-0.377197
2461240.5,0.443997,-0.838845,-0.363679
2461245.5,0.518282,-0.801758,-0.347600
2461250.5,0.588917,-0.759019,-0.329070
2461255.5,0.655399,-0.710920,-0.308217
2461260.5,0.717250,-0.657792,-0.285184
2461265.5,0.774022,-0.599997,-0.260127
2461270.5,0.825297,-0.537935,-0.233220
2461275.5,0.870695,-0.472036,-0.204650
2461280.5,0.909872,-0.402758,-0.174614
2461285.5,0.942527,-0.330587,-0.143325
2461290.5,0.968399,-0.256032,-0.111002
2461295.5,0.987277,-0.179623,-0.077875
2461300.5,0.998994,-0.101908,-0.044182
2461305.5,1.003437,-0.023447,-0.010166
2461310.5,1.000541,0.055186,0.023926
2461315.5,0.990297,0.133416,0.057842
2461320.5,0.972749,0.210662,0.091332
2461325.5,0.947994,0.286346,0.124145
2461330.5,0.916188,0.359899,0.156033
