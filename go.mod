module fewerbuses

go 1.23
