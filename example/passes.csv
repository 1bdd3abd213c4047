load,reading,temperature,speed,acceleration
2000,4345,-4.4,34,0.1
5500,11423,-4.3,33,0.0
9000,18424,-4.9,35,-0.2
9000,14210,-3.8,212,0.4
11500,23436,-3.3,36,-0.6
2000,4355,9.3,50,1.0
5500,11163,8.1,73,-0.4
9000,65535,8.3,71,-0.6
11500,22980,9.2,62,-0.3
2000,4303,21.1,40,0.4
5500,11014,20.9,46,0.2
9000,17700,20.9,65,-0.5
5500,12930,20.6,48,-6.5
11500,22600,21.1,56,0.8
2000,4250,33.5,36,-0.2
5500,10969,33.5,38,-0.0
9000,17398,32.1,59,0.8
11500,22049,32.6,65,0.2
