from,to,minutes
Market,Harbor,10
Harbor,Market,15
Market,Airport,20
Airport,Market,20
Harbor,Airport,25
Airport,Harbor,25
