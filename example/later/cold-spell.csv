date,greenhouse,min,max
2026-12-11,GH1,3.5,19.0
2026-12-11,GH2,4.5,20.0
2026-12-12,GH1,2.5,18.5
2026-12-12,GH2,3.5,19.5
2026-12-13,GH1,3.0,20.0
2026-12-13,GH2,4.0,21.0
