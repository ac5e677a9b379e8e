date,greenhouse,variety,batch,buds
2026-11-26,GH1,Athena,2026-10-01,0
2026-12-01,GH1,Athena,2026-10-26,3950
2026-12-01,GH2,Red Naomi,2026-10-28,4700
