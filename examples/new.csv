state,cents,customer_no,full_name,since
I,575,0006,Flo King,2022-09-05
A,1250,0001,Ann Lee,2019-12-25
A,1999,0008,Hal Webb,2024-02-01
I,13025,0003,Cy Young,2021-02-14
A,320,0009,Ivy Cole,2024-03-21
A,700,0002,Bob Ray,2020-03-04
I,6100,0007,Gus Hale,2023-08-17
A,4180,0005,Ed Park,2022-06-30
I,99,0004,Di Moss,2021-01-11
