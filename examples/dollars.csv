id,balance,status
101,12.50,active
102,7.25,closed
103,310.75,active
104,48.10,paused
105,0.99,closed
106,64.00,paused
