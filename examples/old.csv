id,name,joined,balance,status,fax
1,Ann Lee ,25/12/2019,12.50,active,555-0101
2,Bob Ray,03/04/2020,7.00,active,
3, Cy Young,14/02/2021,130.25,closed,
4,Di Moss,01/11/2021,0.99,paused,555-0104
5,Ed Park,30/06/2022,48.10,active,
6,Flo King,09/05/2022,5.75,closed,
7,Gus Hale,17/08/2023,61.00,paused,
8,Hal Webb,02/01/2024,19.99,active,
9,Ivy Cole,21/03/2024,3.20,active,
9,Ivy Cole,22/03/2024,8.40,active,
10,Jo Bell,28/07/2024,77.70,closed,
