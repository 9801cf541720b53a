year,payer_tin,account,payee_tin,payee_name,paid,withheld
2026,11-0000001,A1,200-00-0001,Ann Lee,"12,400.00",
2026,11-0000001,B2,200-00-0002,Bob Ray,2500.00,600.00
2026,11-0000001,C3,200-00-0003,José O'Hara,830.25,
2026,11-0000001,D4,200-00-0004,Dee Fox,975.00,
2026,11-0000002,7001,30-0000005,Elm Street Plumbing,"48,210.90",
