no,cents,state
101,1250,1
102,725,2
103,31075,1
104,4810,3
105,99,2
106,6400,3
