date,greenhouse,variety,batch,stems
2026-10-01,GH1,Athena,,3000
2026-10-26,GH1,Athena,,4200
2026-10-28,GH2,Red Naomi,,5000
2026-11-17,GH1,Athena,2026-10-01,700
2026-11-20,GH1,Athena,2026-10-01,1400
2026-11-23,GH1,Athena,2026-10-01,750
