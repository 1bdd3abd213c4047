load,reading,temperature,speed,acceleration
2500,5225,0.6,68,-0.1
5000,10265,1.1,68,-1.0
8000,16260,1.5,75,-0.1
11000,22303,1.5,60,-0.2
2500,5286,7.6,63,-0.2
5000,10268,6.2,34,-0.7
8000,16246,7.7,47,-0.1
11000,22070,7.4,54,0.4
2500,5155,13.7,58,0.9
5000,10234,12.4,53,-0.8
8000,16044,12.4,57,0.6
11000,22013,13.6,56,0.0
2500,5185,21.8,67,-0.5
5000,10120,21.7,31,0.7
8000,15742,22.8,50,0.9
11000,21468,22.6,66,-0.8
2500,5077,29.2,47,-0.4
5000,9795,28.3,70,1.0
8000,15665,28.3,39,-1.0
11000,21226,28.9,56,0.7
