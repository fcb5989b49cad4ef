{"laps":[{"splits":[0.8416666666666661,4.375000000000007,4.808333333333362],"ms":[0,50,50,50,50,50,50,50,50,50,50,50,50,50,50,50,50,50,50,50,50,50,50,50,50,50,50,50,50,50,50,50,50,50,50,50,50,50,50,50,50,25,0,908,50,50,50,50,50,50,50,50,50,50,50,50,50,50,50,50,50,50,50,50,50,50,50,50,50,50,50,50,50,50,50,50,50,50,50,50,50,25],"x":[60,1,2,4,4,6,7,8,8,9,10,11,11,11,12,13,13,13,14,13,15,14,15,14,15,16,15,15,16,16,16,15,14,14,12,13,12,12,11,11,11,6,-328,0,1,2,3,5,5,7,7,8,9,10,10,10,10,11,11,10,10,10,10,9,8,8,6,6,6,4,3,3,2,2,1,1,1,0,1,1,1,0],"y":[0,0,0,0,0,0,0,0,0,0,0,0,0,0,0,0,0,0,0,0,0,0,0,0,0,0,0,0,0,0,0,0,0,0,0,0,0,0,0,0,0,0,0,0,0,0,0,0,-1,0,-1,-1,-2,-3,-3,-4,-5,-5,-7,-7,-8,-9,-10,-11,-12,-12,-14,-13,-15,-14,-15,-16,-15,-16,-16,-16,-16,-16,-16,-17,-16,-8],"degrees":[0,0,0,0,0,0,0,0,0,0,0,0,0,0,0,0,0,0,0,0,0,0,0,0,0,0,0,0,0,0,0,0,0,0,0,0,0,0,0,0,0,0,0,0,-7,-12,-10,-7,-5,-4,-3,-3,-3,-3,-3,-4,-3,-3,-4,-4,-4,-3,-4,-4,-4,-5,-4,-3,-4,-3,-3,-3,-3,6,10,9,6,3,2,1,0,0]},{"splits":[0.8416666666666661,1.8749999999999958,2.783333333333326,3.6499999999999897,4.016666666666656],"ms":[0,50,50,50,50,50,50,50,50,50,50,50,50,50,50,50,50,50,50,50,50,50,50,50,50,50,50,50,50,50,50,50,50,50,50,50,50,50,50,50,50,50,50,50,50,50,50,50,50,50,50,50,50,50,50,50,50,50,50,50,50,50,50,50,50,50,50,50,50,50,50,50,50,50,50,50,50,50,50,50,50,17],"x":[60,1,2,4,4,6,7,8,8,9,10,11,11,11,12,13,13,13,14,13,14,15,14,13,14,13,12,12,11,10,9,8,7,6,5,4,2,1,0,-2,-3,-4,-5,-8,-8,-9,-11,-12,-13,-15,-15,-15,-17,-17,-17,-17,-17,-18,-18,-18,-18,-18,-17,-16,-15,-13,-12,-10,-9,-6,-6,-4,-3,-2,-1,0,-1,0,0,0,0,0],"y":[0,0,0,0,0,0,0,0,0,0,0,0,0,0,0,0,0,0,0,-1,-1,-3,-4,-5,-7,-8,-9,-10,-11,-12,-13,-14,-14,-15,-15,-16,-16,-17,-16,-17,-16,-17,-16,-15,-15,-14,-14,-13,-11,-10,-10,-7,-7,-6,-5,-4,-4,-2,-2,-2,-3,-5,-7,-9,-11,-13,-15,-15,-17,-17,-18,-19,-18,-19,-19,-19,-19,-20,-19,-19,-20,-6],"degrees":[0,0,0,0,0,0,0,0,0,0,0,0,0,0,0,0,0,0,-8,-15,-13,-11,-8,-7,-6,-6,-5,-5,-5,-4,-5,-4,-5,-4,-5,-4,-5,-4,-5,-5,-4,-5,-5,-4,-5,-5,-5,-5,-5,-5,-5,-4,-4,-3,-3,-3,-2,-3,12,26,23,18,14,11,9,8,7,6,6,6,4,4,4,3,-5,-11,-8,-6,-3,-2,-1,0]},{"splits":[0.8416666666666661,1.8916666666666624,2.7999999999999927,3.6416666666666564,4.466666666666678,5.241666666666717,6.016666666666755,6.7416666666667915,7.058333333333474],"ms":[0,50,50,50,50,50,50,50,50,50,50,50,50,50,50,50,50,50,50,50,50,50,50,50,50,50,50,50,50,50,50,50,50,50,50,50,50,50,50,50,50,50,50,50,50,50,50,50,50,50,50,50,50,50,50,50,50,50,50,50,50,50,50,50,50,50,50,50,50,50,50,50,50,50,50,50,50,50,50,50,50,50,50,50,50,50,50,50,50,50,50,50,50,50,50,50,50,50,50,50,50,50,50,50,50,50,50,50,50,50,50,50,50,50,50,50,50,50,50,50,50,50,50,50,50,50,50,50,50,50,50,50,50,50,50,50,50,50,50,50,50,50,8],"x":[60,1,2,4,4,6,7,8,8,9,10,11,11,11,12,13,13,13,14,13,15,14,14,14,14,13,13,12,11,10,9,8,7,6,4,4,2,1,0,-1,-3,-4,-5,-7,-8,-9,-11,-11,-13,-14,-15,-15,-17,-16,-17,-17,-18,-17,-18,-18,-18,-17,-17,-15,-15,-14,-12,-11,-9,-8,-6,-6,-4,-4,-3,-2,-1,-3,-5,-8,-9,-12,-14,-16,-17,-18,-18,-20,-19,-20,-20,-20,-19,-19,-18,-17,-17,-15,-13,-13,-10,-9,-7,-7,-5,-4,-3,-2,-2,-3,-6,-9,-11,-14,-17,-17,-20,-20,-21,-21,-21,-22,-21,-20,-20,-19,-18,-17,-16,-13,-12,-10,-8,-6,-4,-3,-2,-1,0,1,0,1,0],"y":[0,0,0,0,0,0,0,0,0,0,0,0,0,0,0,0,0,0,0,0,-1,-1,-4,-4,-6,-8,-8,-10,-11,-13,-12,-14,-15,-15,-15,-16,-16,-17,-16,-16,-17,-16,-16,-16,-15,-15,-14,-12,-12,-11,-10,-8,-7,-6,-5,-5,-4,-3,-2,-4,-4,-6,-8,-10,-11,-12,-15,-15,-16,-17,-18,-18,-18,-19,-18,-19,-19,-19,-19,-18,-17,-15,-14,-12,-10,-8,-6,-4,-3,0,1,3,6,6,9,11,12,13,15,17,17,19,19,20,19,21,20,21,21,20,20,19,18,16,13,12,8,7,5,2,0,-2,-4,-6,-9,-10,-12,-13,-16,-17,-18,-20,-20,-21,-22,-22,-22,-22,-22,-22,-23,-22,-4],"degrees":[0,0,0,0,0,0,0,0,0,0,0,0,0,0,0,0,0,0,0,-6,-15,-15,-12,-9,-8,-7,-6,-5,-5,-5,-5,-5,-4,-5,-4,-4,-5,-4,-5,-4,-4,-5,-5,-4,-5,-5,-5,-5,-4,-5,-5,-5,-4,-3,-3,-3,-2,8,24,22,17,13,10,8,7,7,6,6,6,5,4,2,3,3,3,-8,-25,-24,-20,-15,-12,-10,-8,-8,-7,-6,-6,-6,-6,355,-6,-5,-5,-6,-5,-6,-5,-6,-5,-6,-6,-5,-4,-3,-3,-3,-3,8,25,25,20,16,13,11,9,9,7,6,7,6,-355,6,6,5,6,5,6,6,6,6,6,6,5,5,4,3,4,-2,-11,-9,-6,-3,-1]},{"splits":[0.8416666666666661,1.8999999999999957,2.808333333333326,3.6499999999999897,4.483333333333346,5.258333333333384,6.033333333333423,6.758333333333459,7.491666666666829,8.18333333333351,8.850000000000138,9.558333333333431,10.216666666666727,10.858333333333357,11.541666666666652,12.166666666666616,12.4416666666666],"ms":[0,50,50,50,50,50,50,50,50,50,50,50,50,50,50,50,50,50,50,50,50,50,50,50,50,50,50,50,50,50,50,50,50,50,50,50,50,50,50,50,50,50,50,50,50,50,50,50,50,50,50,50,50,50,50,50,50,50,50,50,50,50,50,50,50,50,50,50,50,50,50,50,50,50,50,50,50,50,50,50,50,50,50,50,50,50,50,50,50,50,50,50,50,50,50,50,50,50,50,50,50,50,50,50,50,50,50,50,50,50,50,50,50,50,50,50,50,50,50,50,50,50,50,50,50,50,50,50,50,50,50,50,50,50,50,50,50,50,50,50,50,50,50,50,50,50,50,50,50,50,50,50,50,50,50,50,50,50,50,50,50,50,50,50,50,50,50,50,50,50,50,50,50,50,50,50,50,50,50,50,50,50,50,50,50,50,50,50,50,50,50,50,50,50,50,50,50,50,50,50,50,50,50,50,50,50,50,50,50,50,50,50,50,50,50,50,50,50,50,50,50,50,50,50,50,50,50,50,50,50,50,50,50,50,50,50,50,50,50,50,50,50,50,50,50,50,50,50,50,42],"x":[60,1,2,4,4,6,7,8,8,9,10,11,11,11,12,13,13,13,14,13,15,14,14,14,14,13,13,12,11,10,9,8,7,6,5,3,3,1,0,-2,-2,-4,-6,-6,-8,-9,-11,-11,-13,-14,-14,-16,-16,-16,-17,-17,-18,-18,-17,-18,-18,-17,-17,-16,-15,-14,-12,-11,-9,-8,-7,-5,-5,-4,-2,-2,-2,-2,-4,-7,-9,-11,-13,-16,-16,-18,-19,-19,-19,-20,-20,-20,-19,-19,-18,-18,-17,-15,-14,-13,-11,-9,-8,-7,-5,-5,-3,-2,-2,-3,-5,-7,-11,-13,-16,-17,-19,-20,-21,-21,-21,-22,-21,-20,-21,-19,-19,-17,-16,-14,-12,-11,-9,-7,-6,-5,-3,-2,-2,-3,-5,-9,-11,-15,-18,-19,-21,-21,-23,-22,-23,-22,-22,-21,-21,-19,-18,-17,-15,-12,-11,-8,-6,-3,0,2,5,8,10,13,15,17,19,20,22,22,23,23,23,24,23,24,23,22,21,17,14,11,7,4,1,-2,-4,-6,-9,-11,-13,-16,-17,-19,-21,-21,-23,-24,-24,-24,-24,-24,-24,-23,-20,-19,-16,-13,-10,-8,-6,-4,-3,-1,-1,-2,-5,-9,-13,-17,-21,-23,-24,-25,-25,-26,-24,-24,-23,-22,-20,-19,-16,-15,-12,-9,-7,-5,-3,-1,0,0,1,1],"y":[0,0,0,0,0,0,0,0,0,0,0,0,0,0,0,0,0,0,0,0,0,-2,-3,-4,-6,-7,-9,-10,-11,-12,-13,-13,-15,-15,-15,-16,-16,-17,-16,-17,-16,-16,-17,-15,-16,-14,-14,-13,-12,-11,-9,-9,-7,-6,-6,-4,-4,-3,-3,-3,-4,-6,-7,-9,-11,-12,-14,-15,-17,-17,-17,-18,-19,-18,-19,-19,-19,-19,-19,-18,-17,-16,-14,-13,-10,-8,-7,-5,-2,-1,1,3,4,7,8,10,12,13,15,16,17,18,19,19,20,20,21,20,21,21,20,20,18,16,14,12,10,7,6,3,0,-1,-4,-5,-8,-9,-11,-14,-15,-16,-18,-19,-20,-21,-21,-22,-22,-21,-23,-22,-21,-21,-19,-17,-14,-11,-9,-6,-4,-1,2,3,6,8,10,12,14,16,18,19,20,22,22,23,23,24,22,22,21,20,18,16,14,12,10,7,7,5,3,2,2,2,6,9,13,16,20,21,23,24,24,24,24,23,23,21,21,18,18,15,13,11,8,8,5,4,4,4,7,10,13,17,19,21,22,24,24,25,24,25,25,25,25,23,22,18,14,11,6,3,0,-3,-6,-9,-10,-13,-16,-17,-19,-21,-23,-24,-24,-26,-25,-26,-25,-26,-26,-21],"degrees":[0,0,0,0,0,0,0,0,0,0,0,0,0,0,0,0,0,0,0,-2,-14,-16,-13,-10,-9,-7,-6,-6,-5,-5,-5,-5,-4,-5,-4,-5,-4,-4,-4,-5,-4,-5,-4,-5,-5,-4,-5,-5,-5,-5,-5,-5,-4,-3,-3,-2,-3,1,22,24,19,14,12,9,7,7,7,6,5,5,4,3,3,3,3,-1,-23,-25,-21,-17,-13,-11,-9,-8,-7,-7,-6,-6,-6,-5,355,-6,-5,-5,-6,-5,-5,-6,-6,-5,-6,-5,-5,-3,-3,-3,-3,1,22,26,22,17,14,12,10,8,8,6,7,6,-354,5,6,5,6,6,5,6,6,6,6,6,5,3,4,3,3,0,-23,-26,-22,-18,-15,-13,-10,-9,-8,-7,-7,-6,354,-6,-5,-6,-6,-6,-6,-6,-6,-6,-7,-6,-7,-6,-7,-7,-7,-6,-7,-7,-7,-6,-7,-7,-5,-5,-3,-4,-3,0,23,26,23,19,15,14,12,10,9,7,7,7,5,6,6,6,6,6,6,6,7,6,4,4,4,-1,-22,-25,-22,-18,-14,-11,-10,-9,-7,-6,-4,-3,-4,0,23,26,24,19,16,14,13,11,9,8,-352,6,6,6,6,6,6,6,6,7,6,6,6,4,4,2,-9,-10,-7,-3]},{"splits":[0.8416666666666661,1.883333333333329,2.7916666666666594,3.658333333333323,4.458333333333345,5.233333333333383,5.98333333333342,6.7083333333334565,7.4333333333334926,8.116666666666847,8.783333333333475,9.491666666666768,10.150000000000064,10.791666666666694,11.474999999999989,12.099999999999953,12.75833333333325,13.358333333333215,13.958333333333181,14.549999999999814,15.141666666666447,15.724999999999747,16.324999999999715,16.89166666666635,17.458333333332984,18.02499999999962,18.591666666666253,19.216666666666217,19.783333333332852,20.41666666666615,21.041666666666114,21.599999999999415,21.8499999999994],"ms":[0,50,50,50,50,50,50,50,50,50,50,50,50,50,50,50,50,50,50,50,50,50,50,50,50,50,50,50,50,50,50,50,50,50,50,50,50,50,50,50,50,50,50,50,50,50,50,50,50,50,50,50,50,50,50,50,50,50,50,50,50,50,50,50,50,50,50,50,50,50,50,50,50,50,50,50,50,50,50,50,50,50,50,50,50,50,50,50,50,50,50,50,50,50,50,50,50,50,50,50,50,50,50,50,50,50,50,50,50,50,50,50,50,50,50,50,50,50,50,50,50,50,50,50,50,50,50,50,50,50,50,50,50,50,50,50,50,50,50,50,50,50,50,50,50,50,50,50,50,50,50,50,50,50,50,50,50,50,50,50,50,50,50,50,50,50,50,50,50,50,50,50,50,50,50,50,50,50,50,50,50,50,50,50,50,50,50,50,50,50,50,50,50,50,50,50,50,50,50,50,50,50,50,50,50,50,50,50,50,50,50,50,50,50,50,50,50,50,50,50,50,50,50,50,50,50,50,50,50,50,50,50,50,50,50,50,50,50,50,50,50,50,50,50,50,50,50,50,50,50,50,50,50,50,50,50,50,50,50,50,50,50,50,50,50,50,50,50,50,50,50,50,50,50,50,50,50,50,50,50,50,50,50,50,50,50,50,50,50,50,50,50,50,50,50,50,50,50,50,50,50,50,50,50,50,50,50,50,50,50,50,50,50,50,50,50,50,50,50,50,50,50,50,50,50,50,50,50,50,50,50,50,50,50,50,50,50,50,50,50,50,50,50,50,50,50,50,50,50,50,50,50,50,50,50,50,50,50,50,50,50,50,50,50,50,50,50,50,50,50,50,50,50,50,50,50,50,50,50,50,50,50,50,50,50,50,50,50,50,50,50,50,50,50,50,50,50,50,50,50,50,50,50,50,50,50,50,50,50,50,50,50,50,50,50,50,50,50,50,50,50,50,50,50,50,50,50,50,50,50,50,50,50,50,50,50,50,50],"x":[60,1,2,4,4,6,7,8,8,9,10,11,11,11,12,13,13,13,14,13,14,15,14,14,13,13,13,11,11,10,9,9,7,6,4,4,2,1,0,-1,-3,-5,-5,-7,-8,-10,-11,-12,-13,-14,-15,-16,-16,-17,-17,-17,-18,-17,-18,-18,-18,-18,-17,-16,-15,-14,-12,-10,-9,-7,-5,-5,-4,-3,-2,-2,-3,-4,-6,-8,-10,-12,-14,-15,-17,-17,-19,-19,-20,-19,-20,-20,-19,-19,-18,-17,-17,-14,-14,-12,-10,-8,-7,-6,-5,-4,-3,-2,-4,-6,-8,-11,-13,-15,-17,-18,-20,-20,-21,-21,-22,-21,-21,-20,-20,-18,-18,-15,-15,-12,-11,-8,-7,-6,-5,-3,-3,-2,-4,-6,-10,-13,-15,-18,-20,-21,-21,-23,-22,-23,-22,-22,-21,-20,-20,-17,-16,-14,-12,-10,-7,-5,-2,0,4,6,8,11,14,15,18,19,21,22,22,23,23,24,24,23,24,23,21,20,16,13,9,6,3,1,-3,-5,-7,-10,-11,-14,-16,-18,-20,-21,-22,-23,-24,-24,-24,-24,-24,-24,-22,-20,-17,-15,-12,-10,-7,-5,-4,-3,-1,0,-3,-6,-11,-14,-19,-21,-24,-24,-26,-25,-25,-24,-24,-22,-22,-20,-18,-15,-14,-11,-9,-7,-6,-4,-2,-2,-5,-8,-12,-16,-20,-23,-24,-26,-26,-25,-26,-25,-24,-23,-21,-20,-17,-15,-12,-9,-5,-3,1,5,8,11,14,17,20,21,24,25,25,26,26,26,26,25,24,21,18,14,12,8,7,5,3,3,5,8,12,17,20,23,24,26,27,27,27,26,24,24,21,20,16,14,10,9,7,4,4,2,6,9,14,18,22,25,26,27,27,27,27,26,24,23,21,18,16,12,9,5,2,-2,-6,-10,-14,-16,-20,-22,-24,-26,-26,-27,-27,-28,-27,-26,-25,-21,-19,-14,-11,-7,-3,1,5,9,12,15,18,21,24,25,26,27,28,28,28,28,28,27,25,21,16,11,6,2,-3,-6,-10,-12,-15,-17,-20,-22,-24,-26,-27,-27,-28,-28,-29,-28,-28,-27,-25,-22,-16,-12,-6,-3,0,1,4,4,1,-4,-9,-15,-20,-24,-27,-29,-28,-28,-28,-26,-25,-23,-21,-19,-16,-13,-11,-7,-5,-3,0,0,2,1],"y":[0,0,0,0,0,0,0,0,0,0,0,0,0,0,0,0,0,0,0,-1,-1,-3,-4,-5,-6,-8,-9,-10,-11,-12,-13,-14,-14,-15,-16,-16,-16,-16,-17,-16,-17,-16,-16,-15,-15,-15,-13,-13,-12,-10,-9,-8,-7,-6,-5,-4,-3,-3,-2,-2,-3,-4,-7,-9,-11,-12,-15,-15,-17,-17,-18,-18,-19,-18,-19,-19,-19,-19,-18,-18,-16,-16,-14,-12,-10,-9,-7,-5,-2,-1,1,3,5,7,9,10,13,14,15,17,17,19,19,20,20,20,21,20,21,20,19,18,17,15,12,11,8,7,4,1,0,-3,-5,-7,-9,-11,-13,-15,-17,-18,-19,-20,-21,-21,-21,-22,-22,-22,-22,-21,-20,-19,-16,-13,-12,-8,-6,-4,-1,2,3,6,9,10,13,14,17,18,20,21,21,23,23,23,23,23,21,21,19,17,16,13,11,9,8,6,4,3,2,1,4,6,11,14,17,21,22,23,24,24,24,24,23,22,21,20,18,17,15,12,10,8,7,5,3,4,5,8,11,14,18,19,22,23,24,24,25,25,25,25,25,24,23,20,17,13,9,6,1,-1,-4,-7,-9,-11,-14,-16,-18,-20,-22,-23,-24,-24,-25,-26,-25,-26,-25,-24,-23,-20,-16,-13,-8,-5,-2,1,5,7,10,12,15,18,19,22,23,24,26,26,26,26,25,24,22,20,18,14,12,10,7,6,4,4,6,9,12,16,20,22,24,25,26,27,26,27,26,26,23,21,18,15,10,7,4,-1,-3,-7,-11,-13,-17,-19,-21,-24,-25,-25,-27,-27,-27,-27,-26,-26,-23,-21,-16,-12,-9,-4,-1,3,6,9,12,15,18,21,22,25,26,27,28,27,27,26,24,22,20,17,13,11,8,6,5,4,6,10,13,18,21,24,25,27,28,28,28,26,26,23,21,19,15,13,9,8,5,4,1,2,4,8,14,18,23,26,28,28,28,28,26,26,24,22,21,18,15,12,10,7,6,3,2,1,4,9,13,19,23,26,28,29,28,29,28,29,28,29,27,24,21,15,9,4,-1,-5,-9,-12,-15,-17,-20,-21,-24,-26,-27,-28,-28,-29,-29,-29,-28,-29],"degrees":[0,0,0,0,0,0,0,0,0,0,0,0,0,0,0,0,0,0,-6,-15,-13,-11,-9,-8,-6,-5,-6,-5,-5,-4,-5,-4,-5,-4,-5,-4,-5,-4,-5,-5,-4,-5,-5,-4,-5,-5,-5,-5,-5,-5,-5,-4,-4,-3,-3,-3,-2,-3,8,25,24,19,15,11,10,8,7,7,6,5,4,3,3,3,-9,-24,-23,-17,-14,-11,-9,-8,-7,-7,-6,-7,-6,-6,-5,-6,354,-6,-5,-6,-6,-5,-6,-6,-6,-5,-6,-5,-4,-3,-3,-3,8,25,24,19,14,12,10,9,8,7,6,7,6,6,-354,6,6,6,6,6,6,6,6,6,6,5,4,3,3,4,-8,-25,-26,-20,-17,-13,-11,-10,-8,-8,-6,-7,-6,354,-6,-6,-6,-6,-6,-6,-7,-6,-6,-7,-7,-6,-7,-6,-7,-7,-7,-6,-7,-7,-7,-7,-6,-5,-4,-3,-4,-3,7,26,25,22,17,15,13,11,10,8,8,6,7,5,6,6,6,6,6,6,6,7,5,4,4,4,-8,-25,-24,-20,-17,-13,-11,-10,-8,-6,-5,-4,-4,-3,7,26,26,21,18,16,14,12,10,9,8,-353,6,6,6,6,6,6,6,6,7,6,5,3,4,4,-7,-26,-26,-22,-18,-16,-13,-11,-10,-8,-7,353,-7,-6,-6,-7,-6,-7,-7,-7,-7,-7,-8,-7,-8,-7,-8,-8,-7,-8,-7,-8,-7,-5,-4,-4,7,25,25,21,16,14,12,10,8,6,4,5,-8,-25,-25,-22,-17,-15,-12,-10,-10,-8,-8,-8,-7,-8,-7,-7,-8,-7,-8,-7,-6,-5,-4,-4,8,25,27,22,19,16,12,11,9,9,7,8,7,7,7,7,7,8,7,8,8,7,8,8,8,8,8,8,8,8,8,6,4,5,-8,-24,-25,-21,-17,-15,-12,-10,-9,-9,-8,-8,-8,-8,-8,-8,-7,-8,-8,-7,-5,-4,-5,-4,7,26,27,23,19,17,15,14,11,9,8,7,6,6,6,7,6,7,7,6,5,5,4,4,-7,-26,-27,-23,-19,-17,-16,-13,-9,-6,-5,-4,7,26,26,24,19,17,16,14,14,11,-351,8,7,6,6,6,7,6,7,7,6,6,4,5,-2,-10,-9,-5]},{"splits":[0.8416666666666661,1.8916666666666624,2.7916666666666594,3.633333333333323,4.450000000000011,5.225000000000049,5.991666666666754,6.71666666666679,7.45000000000016,8.141666666666845,8.808333333333474,9.516666666666767,10.175000000000063,10.816666666666693,11.499999999999988,12.124999999999952,12.783333333333248,13.383333333333214,13.98333333333318,14.574999999999813,15.166666666666446,15.749999999999746,16.349999999999714,16.916666666666348,17.483333333332983,18.049999999999617,18.61666666666625,19.241666666666216,19.80833333333285,20.441666666666148,21.066666666666112,21.633333333332747,22.233333333332713,22.78333333333268,23.316666666665984,23.924999999999283,24.55833333333258,25.124999999999215,25.733333333332514,26.27499999999915,26.816666666665785,27.341666666665756,27.858333333332393,28.40833333333236,28.924999999999,29.5083333333323,30.158333333332262,30.716666666665564,31.224999999998868,31.80833333333217,32.33333333333214,32.90833333333211,33.55833333333207,34.116666666665374,34.72499999999867,35.24999999999864,35.75833333333195,36.29166666666525,36.799999999998555,37.40833333333185,37.94166666666516,38.49999999999846,39.249999999998415,40.241666666665026,40.641666666665],"ms":[0,50,50,50,50,50,50,50,50,50,50,50,50,50,50,50,50,50,50,50,50,50,50,50,50,50,50,50,50,50,50,50,50,50,50,50,50,50,50,50,50,50,50,50,50,50,50,50,50,50,50,50,50,50,50,50,50,50,50,50,50,50,50,50,50,50,50,50,50,50,50,50,50,50,50,50,50,50,50,50,50,50,50,50,50,50,50,50,50,50,50,50,50,50,50,50,50,50,50,50,50,50,50,50,50,50,50,50,50,50,50,50,50,50,50,50,50,50,50,50,50,50,50,50,50,50,50,50,50,50,50,50,50,50,50,50,50,50,50,50,50,50,50,50,50,50,50,50,50,50,50,50,50,50,50,50,50,50,50,50,50,50,50,50,50,50,50,50,50,50,50,50,50,50,50,50,50,50,50,50,50,50,50,50,50,50,50,50,50,50,50,50,50,50,50,50,50,50,50,50,50,50,50,50,50,50,50,50,50,50,50,50,50,50,50,50,50,50,50,50,50,50,50,50,50,50,50,50,50,50,50,50,50,50,50,50,50,50,50,50,50,50,50,50,50,50,50,50,50,50,50,50,50,50,50,50,50,50,50,50,50,50,50,50,50,50,50,50,50,50,50,50,50,50,50,50,50,50,50,50,50,50,50,50,50,50,50,50,50,50,50,50,50,50,50,50,50,50,50,50,50,50,50,50,50,50,50,50,50,50,50,50,50,50,50,50,50,50,50,50,50,50,50,50,50,50,50,50,50,50,50,50,50,50,50,50,50,50,50,50,50,50,50,50,50,50,50,50,50,50,50,50,50,50,50,50,50,50,50,50,50,50,50,50,50,50,50,50,50,50,50,50,50,50,50,50,50,50,50,50,50,50,50,50,50,50,50,50,50,50,50,50,50,50,50,50,50,50,50,50,50,50,50,50,50,50,50,50,50,50,50,50,50,50,50,50,50,50,50,50,50,50,50,50,50,50,50,50,50,50,50,50,50,50,50,50,50,50,50,50,50,50,50,50,50,50,50,50,50,50,50,50,50,50,50,50,50,50,50,50,50,50,50,50,50,50,50,50,50,50,50,50,50,50,50,50,50,50,50,50,50,50,50,50,50,50,50,50,50,50,50,50,50,50,50,50,50,50,50,50,50,50,50,50,50,50,50,50,50,50,50,50,50,50,50,50,50,50,50,50,50,50,50,50,50,50,50,50,50,50,50,50,50,50,50,50,50,50,50,50,50,50,50,50,50,50,50,50,50,50,50,50,50,50,50,50,50,50,50,50,50,50,50,50,50,50,50,50,50,50,50,50,50,50,50,50,50,50,50,50,50,50,50,50,50,50,50,50,50,50,50,50,50,50,50,50,50,50,50,50,50,50,50,50,50,50,50,50,50,50,50,50,50,50,50,50,50,50,50,50,50,50,50,50,50,50,50,50,50,50,50,50,50,50,50,50,50,50,50,50,50,50,50,50,50,50,50,50,50,50,50,50,50,50,50,50,50,50,50,50,50,50,50,50,50,50,50,50,50,50,50,50,50,50,50,50,50,50,50,50,50,50,50,50,50,50,50,50,50,50,50,50,50,50,50,50,50,50,50,50,50,50,50,50,50,50,50,50,50,50,50,50,50,50,50,50,50,50,50,50,50,50,50,50,50,50,50,50,50,50,50,50,50,50,50,50,50,50,50,50,50,50,50,50,50,50,50,50,50,50,50,50,50,50,50,50,50,50,50,50,50,50,50,50,50,50,50,50,50,50,50,50,50,50,50,50,50,50,50,50,50,50,50,50,50,50,50,50,50,50,50,50,50,50,50,50,50,50,50,50,50,50,50,50,50,50,50,50,50,50,50,50,50,42],"x":[60,1,2,4,4,6,7,8,8,9,10,11,11,11,12,13,13,13,14,13,14,15,14,14,13,14,12,12,11,10,9,8,7,6,5,3,3,1,0,-2,-3,-4,-5,-7,-8,-10,-10,-12,-13,-14,-15,-16,-16,-17,-17,-17,-17,-18,-18,-17,-18,-17,-16,-16,-14,-14,-12,-10,-9,-8,-6,-6,-5,-3,-3,-2,-3,-4,-6,-9,-10,-13,-14,-16,-17,-19,-18,-20,-19,-20,-20,-20,-19,-18,-18,-17,-16,-15,-13,-11,-10,-8,-7,-6,-5,-3,-3,-2,-2,-5,-7,-10,-13,-15,-17,-19,-19,-21,-21,-21,-22,-21,-21,-20,-20,-18,-18,-16,-14,-13,-11,-9,-8,-6,-5,-4,-2,-2,-2,-5,-8,-11,-15,-17,-19,-20,-22,-22,-22,-23,-22,-23,-21,-21,-19,-19,-16,-15,-13,-11,-9,-6,-3,-1,2,4,8,9,13,14,17,19,20,21,22,23,23,23,24,24,23,24,22,20,18,15,11,8,4,2,-1,-4,-6,-8,-11,-13,-15,-17,-19,-20,-22,-22,-24,-24,-24,-24,-24,-24,-23,-21,-19,-16,-14,-10,-8,-7,-5,-3,-1,-1,-1,-5,-8,-13,-16,-20,-23,-24,-25,-25,-25,-25,-24,-23,-22,-21,-19,-17,-15,-12,-10,-8,-6,-5,-3,-2,-3,-6,-10,-15,-18,-21,-24,-25,-26,-26,-25,-26,-24,-24,-22,-20,-18,-17,-13,-10,-8,-4,-1,3,6,10,13,15,19,20,23,24,25,26,26,26,26,26,24,22,20,16,13,10,8,6,3,3,4,6,11,14,18,22,24,25,27,26,27,27,25,24,23,20,18,15,12,10,8,5,4,3,4,7,11,17,20,23,25,27,27,28,27,26,25,24,22,20,17,13,11,7,4,-1,-4,-8,-11,-15,-19,-20,-24,-25,-26,-26,-28,-27,-28,-26,-26,-23,-20,-16,-13,-9,-5,-1,3,7,10,14,17,19,23,24,26,27,27,28,28,28,28,28,26,23,19,14,8,4,-1,-5,-8,-11,-13,-16,-19,-21,-23,-25,-26,-27,-28,-28,-28,-29,-28,-28,-26,-24,-19,-14,-8,-5,-1,0,3,4,3,-1,-7,-12,-17,-22,-26,-28,-29,-28,-28,-27,-25,-24,-23,-20,-17,-15,-12,-9,-8,-5,-3,-2,-3,-6,-12,-18,-22,-25,-28,-29,-29,-28,-28,-27,-25,-24,-21,-19,-16,-12,-9,-4,-1,4,8,12,16,19,22,25,27,28,28,29,29,29,29,29,27,23,19,14,8,4,1,-1,-3,-5,-3,1,6,12,18,23,27,29,29,29,28,27,25,24,21,20,18,14,12,9,8,4,3,1,3,6,12,18,22,27,28,30,29,29,28,27,26,23,22,18,16,12,10,7,5,4,5,9,13,19,23,26,28,29,30,30,29,27,26,24,21,17,14,10,6,1,-3,-8,-12,-16,-20,-23,-25,-28,-28,-29,-30,-30,-29,-29,-27,-23,-18,-14,-9,-4,0,4,9,12,16,19,22,25,27,28,29,30,30,30,30,29,28,23,19,13,7,4,2,-2,-3,-5,-4,1,7,13,19,24,28,30,30,29,29,27,25,23,22,20,17,14,11,8,3,0,-6,-10,-14,-18,-22,-25,-27,-29,-29,-30,-30,-31,-30,-29,-28,-24,-19,-12,-7,-1,4,7,12,14,17,21,23,25,27,29,30,30,30,30,31,29,28,24,19,12,8,3,1,-1,-4,-5,-4,0,7,13,19,25,28,30,31,30,28,27,25,24,21,20,17,15,11,9,7,4,2,0,2,6,12,18,23,28,30,30,31,30,28,27,25,24,21,18,15,11,8,2,-2,-7,-11,-16,-19,-24,-26,-28,-29,-30,-31,-31,-30,-30,-27,-23,-18,-13,-8,-3,2,6,10,14,18,21,25,26,29,29,31,30,31,31,31,31,28,25,20,13,6,0,-5,-10,-13,-17,-19,-21,-24,-25,-28,-29,-30,-30,-31,-31,-31,-30,-28,-24,-18,-13,-7,-5,-1,1,3,5,4,-1,-8,-14,-20,-24,-23,-22,-21,-20,-19,-18,-17,-17,-15,-15,-14,-14,-12,-12,-12,-11,-10,-9,-9,-7,-7,-6,-4,-4,-3,-3,-1,-1,-1,0,-1,0,0,-1],"y":[0,0,0,0,0,0,0,0,0,0,0,0,0,0,0,0,0,0,0,0,-1,-3,-3,-5,-6,-8,-9,-10,-11,-12,-13,-14,-14,-15,-16,-15,-17,-16,-16,-17,-16,-17,-16,-15,-15,-15,-14,-12,-12,-11,-9,-8,-7,-6,-5,-4,-4,-3,-3,-4,-6,-6,-9,-9,-12,-13,-14,-15,-17,-17,-17,-18,-19,-18,-19,-19,-19,-19,-18,-18,-16,-15,-13,-11,-10,-7,-6,-4,-2,0,2,4,6,7,9,12,12,14,16,17,18,19,19,20,20,20,21,20,21,21,19,19,16,15,13,10,8,6,3,1,0,-3,-5,-7,-9,-11,-13,-15,-16,-18,-19,-20,-20,-21,-22,-22,-21,-23,-22,-21,-21,-20,-17,-14,-12,-9,-7,-4,-2,1,3,6,7,10,12,14,15,18,19,20,21,23,23,23,23,23,22,21,20,18,17,14,12,10,8,7,5,4,2,2,2,5,8,12,16,19,22,22,24,24,24,24,23,23,22,20,19,18,16,13,11,9,7,6,5,3,4,6,10,13,16,18,21,23,23,24,25,24,25,25,25,25,23,22,19,15,11,7,4,0,-3,-5,-8,-10,-13,-15,-17,-19,-21,-22,-24,-24,-25,-25,-25,-26,-25,-25,-24,-21,-19,-14,-10,-7,-4,0,3,6,8,12,13,17,18,21,22,24,25,26,26,26,26,24,23,21,19,16,14,10,9,7,4,4,5,7,10,15,18,21,23,25,25,26,27,26,27,26,25,22,20,16,13,8,6,1,-2,-5,-9,-12,-15,-18,-20,-23,-24,-26,-26,-26,-27,-27,-27,-26,-25,-22,-18,-14,-11,-6,-3,1,4,8,10,14,17,19,22,23,26,26,28,27,28,26,25,23,21,19,15,12,9,8,5,4,5,8,11,16,19,22,25,27,27,28,28,27,26,25,22,20,17,14,11,8,7,4,3,1,2,7,11,16,20,25,27,28,28,28,27,26,25,24,21,19,17,13,11,9,6,5,2,1,3,6,11,16,21,25,27,28,29,29,28,28,29,29,27,26,23,18,12,7,1,-3,-8,-10,-13,-16,-19,-20,-23,-25,-26,-27,-28,-29,-28,-29,-29,-28,-26,-23,-19,-14,-8,-3,0,5,8,11,14,17,20,22,24,27,27,29,29,29,28,26,25,22,18,16,12,9,7,5,2,2,2,7,11,18,22,26,28,29,29,30,29,29,29,29,29,27,23,18,12,6,0,-5,-9,-12,-16,-17,-20,-22,-24,-25,-27,-28,-29,-29,-29,-30,-29,-29,-27,-24,-19,-14,-7,-3,2,6,9,13,15,18,21,23,25,27,28,29,29,30,29,29,26,23,19,15,10,5,1,-3,-7,-11,-14,-19,-21,-24,-26,-29,-29,-30,-30,-28,-28,-25,-23,-19,-16,-12,-9,-7,-5,-3,-5,-9,-14,-19,-23,-27,-29,-30,-30,-29,-29,-28,-25,-24,-20,-17,-13,-10,-8,-6,-3,-2,-3,-7,-13,-19,-24,-27,-29,-30,-30,-30,-30,-30,-30,-31,-29,-27,-24,-18,-12,-4,1,7,10,15,17,19,21,23,25,27,28,29,30,31,30,28,27,25,21,17,14,10,8,6,3,2,3,8,13,19,23,28,30,30,31,29,29,27,25,22,21,17,13,11,8,5,4,2,3,7,14,19,24,28,29,31,30,31,30,30,31,31,29,28,24,18,12,4,-2,-7,-11,-15,-18,-19,-22,-24,-25,-27,-29,-29,-30,-31,-31,-30,-31,-30,-28,-25,-20,-14,-7,-1,5,8,12,15,17,20,23,24,27,29,30,31,31,30,28,27,24,20,16,13,10,7,4,4,4,9,15,20,25,28,30,31,31,30,30,27,26,22,20,15,12,10,6,5,2,0,2,6,12,19,23,28,31,31,30,30,28,26,25,23,20,17,15,11,9,6,3,3,3,8,14,20,25,29,30,31,31,31,31,31,31,31,30,28,24,17,9,5,1,-2,-4,-5,-7,-8,-9,-10,-11,-11,-12,-12,-13,-13,-14,-14,-15,-15,-16,-16,-17,-16,-17,-17,-17,-17,-17,-18,-17,-18,-17,-15],"degrees":[0,0,0,0,0,0,0,0,0,0,0,0,0,0,0,0,0,0,-1,-12,-15,-13,-10,-9,-7,-6,-5,-6,-5,-4,-5,-5,-4,-5,-4,-4,-5,-4,-5,-4,-5,-4,-5,-5,-5,-4,-5,-5,-5,-5,-5,-5,-4,-3,-2,-3,-1,20,24,18,14,11,9,7,7,6,6,6,5,5,4,2,3,3,2,-21,-25,-21,-17,-13,-10,-9,-8,-7,-6,-7,-6,-5,-6,354,-5,-6,-5,-6,-5,-6,-5,-6,-6,-5,-6,-4,-4,-3,-3,-3,-2,20,26,23,18,14,12,10,8,8,7,6,6,6,-354,5,6,6,5,6,6,6,6,6,6,5,4,3,3,4,2,-20,-27,-23,-18,-16,-13,-10,-10,-8,-7,-7,-6,354,-6,-5,-6,-6,-6,-6,-6,-6,-6,-7,-6,-7,-6,-7,-7,-6,-7,-7,-7,-7,-6,-7,-7,-6,-4,-3,-4,-4,-2,20,27,24,19,16,14,12,10,9,8,7,7,6,5,6,6,6,6,6,6,7,6,4,4,4,2,-20,-25,-23,-18,-15,-12,-10,-9,-7,-6,-4,-4,-4,-2,20,27,24,20,16,15,13,11,10,8,-353,7,6,6,6,6,6,6,6,7,6,5,5,3,4,3,-20,-27,-25,-20,-16,-15,-12,-10,-9,-8,353,-6,-7,-6,-6,-7,-6,-7,-7,-7,-8,-7,-7,-8,-7,-8,-8,-7,-8,-8,-7,-8,-6,-4,-4,-3,20,26,23,18,16,12,11,9,7,5,4,3,-20,-26,-24,-19,-16,-13,-11,-10,-9,-8,-8,-8,-7,-7,-8,-7,-7,-8,-8,-6,-6,-4,-4,-2,20,27,24,21,17,14,12,10,9,8,7,7,7,7,7,7,8,7,8,8,8,7,8,8,8,8,8,8,8,8,7,5,5,2,-20,-25,-23,-19,-16,-13,-11,-10,-9,-8,-8,-8,-8,-8,-8,-7,-8,-8,-8,-6,-4,-5,-4,-3,20,28,25,21,18,16,14,12,10,9,7,7,6,6,7,6,6,7,7,6,4,5,4,3,-20,-28,-25,-21,-18,-16,-14,-12,-8,-5,-4,-3,20,27,25,22,18,16,15,14,12,-349,8,8,6,6,6,6,7,6,7,6,5,4,5,3,-20,-28,-25,-21,-19,-16,-14,-11,-10,352,-7,-7,-6,-7,-7,-7,-7,-7,-8,-8,-9,-8,-8,-9,-8,-9,-8,-9,-8,-7,-5,-4,-5,-2,19,28,25,22,18,17,14,11,8,4,5,3,-20,-28,-25,-21,-19,-16,-16,-14,-14,-10,-9,-8,-7,-6,-5,-6,-5,-7,-6,-6,-5,-4,-5,-3,20,28,25,22,18,17,15,12,10,8,8,6,7,6,6,7,7,8,6,5,5,3,-20,-27,-25,-21,-17,-14,-12,-10,-10,-8,-8,-8,-8,-8,-8,-8,-9,-8,-8,-9,-9,-8,-9,-9,-8,-9,-9,-8,-7,-5,-5,-3,20,28,25,22,18,14,12,11,9,9,8,7,8,8,8,8,9,7,5,5,4,4,-20,-28,-26,-21,-19,-17,-14,-10,-7,-4,-5,-3,20,27,26,22,19,17,15,15,14,11,10,7,7,5,6,5,5,6,6,8,7,8,9,8,9,9,9,9,9,8,5,5,5,3,-20,-28,-26,-22,-19,-17,-14,-12,-10,-9,-8,-6,-7,-7,-7,-7,-8,-7,-5,-5,-4,-4,20,28,26,22,19,17,14,10,6,5,5,3,-20,-28,-26,-22,-19,-17,-16,-15,-14,-11,-9,-8,-7,-5,-6,-5,-5,-6,-6,-5,-5,-5,-4,-3,19,28,26,22,19,17,16,13,11,9,8,6,6,6,6,7,7,7,8,8,9,9,9,9,9,9,9,9,7,5,5,3,-20,-28,-26,-22,-18,-16,-12,-11,-9,-9,-8,-8,-8,-8,-8,-8,-8,-7,-5,-4,-5,-3,20,27,26,22,20,17,16,14,11,10,8,6,6,6,6,6,7,7,5,5,5,3,-20,-28,-26,-22,-19,-17,-13,-9,-6,-5,-5,-3,20,28,26,22,19,17,16,13,10,-351,7,6,5,5,4,4,3,3,3,3,3,3,2,3,4,3,3,4,3,3,3,3,2,2,-9,-10,-7,-5,-3,-1,-1]}]}