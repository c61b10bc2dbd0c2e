from,to,minutes
Market,Harbor,10
Harbor,Market,15
Market,Airport,20
Airport,Market,20
Harbor,Airport,25
Airport,Harbor,25
Yard,Airport,10
Airport,Yard,10
Yard,Market,4
Market,Yard,4
Yard,Harbor,15
Harbor,Yard,15
