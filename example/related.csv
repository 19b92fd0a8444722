supplier,related_to,reason
Acme Ltd,Apex Trading,same bank account
