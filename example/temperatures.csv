date,greenhouse,min,max
2026-10-02,GH1,8.2,27.1
2026-10-03,GH1,8.6,27.3
2026-10-04,GH1,9.4,25.7
2026-10-05,GH1,7.5,28.0
2026-10-06,GH1,8.3,26.2
2026-10-07,GH1,10.5,26.9
2026-10-08,GH1,10.0,26.9
2026-10-09,GH1,9.4,26.0
2026-10-10,GH1,9.4,28.1
2026-10-11,GH1,9.1,27.7
2026-10-12,GH1,9.5,25.7
2026-10-13,GH1,9.8,27.3
2026-10-14,GH1,8.4,25.6
2026-10-15,GH1,10.1,26.9
2026-10-16,GH1,9.7,28.1
2026-10-17,GH1,9.6,28.3
2026-10-18,GH1,8.7,27.9
2026-10-19,GH1,8.8,28.3
2026-10-20,GH1,10.1,25.8
2026-10-21,GH1,7.9,26.2
2026-10-22,GH1,10.4,26.8
2026-10-23,GH1,9.4,26.4
2026-10-24,GH1,9.0,26.7
2026-10-25,GH1,8.6,27.3
2026-10-26,GH1,9.3,28.2
2026-10-27,GH1,9.5,28.3
2026-10-28,GH1,10.1,28.5
2026-10-29,GH1,9.5,26.0
2026-10-29,GH2,11.1,29.4
2026-10-30,GH1,10.2,27.2
2026-10-30,GH2,10.6,27.1
2026-10-31,GH1,10.0,27.2
2026-10-31,GH2,9.4,26.7
2026-11-01,GH1,10.1,28.5
2026-11-01,GH2,8.8,28.9
2026-11-02,GH1,8.7,26.0
2026-11-02,GH2,9.4,28.8
2026-11-03,GH1,10.1,25.6
2026-11-03,GH2,10.3,26.6
2026-11-04,GH1,9.7,26.5
2026-11-04,GH2,11.1,29.4
2026-11-05,GH1,9.0,28.5
2026-11-05,GH2,9.4,26.7
2026-11-06,GH1,9.3,25.6
2026-11-06,GH2,9.1,27.7
2026-11-07,GH1,9.3,26.0
2026-11-07,GH2,8.6,29.1
2026-11-08,GH1,8.4,28.4
2026-11-08,GH2,11.2,27.6
2026-11-09,GH1,8.9,27.1
2026-11-09,GH2,10.4,28.3
2026-11-10,GH1,9.2,27.4
2026-11-10,GH2,11.3,28.0
2026-11-11,GH1,8.8,27.7
2026-11-11,GH2,9.2,27.4
2026-11-12,GH1,10.4,27.1
2026-11-12,GH2,10.1,26.5
2026-11-13,GH1,8.7,27.2
2026-11-13,GH2,8.6,28.3
2026-11-14,GH1,9.4,25.7
2026-11-14,GH2,10.4,27.9
2026-11-15,GH1,9.5,26.6
2026-11-15,GH2,10.6,28.7
2026-11-16,GH1,7.6,25.7
2026-11-16,GH2,10.5,29.4
2026-11-17,GH1,8.3,26.9
2026-11-17,GH2,10.3,27.5
2026-11-18,GH1,8.6,26.4
2026-11-18,GH2,9.6,28.3
2026-11-19,GH1,8.4,26.6
2026-11-19,GH2,10.8,26.6
2026-11-20,GH1,9.2,27.7
2026-11-21,GH1,8.4,26.2
2026-11-22,GH1,9.9,26.2
2026-11-23,GH1,8.1,26.8
2026-11-23,GH2,10.6,26.8
2026-11-24,GH1,8.5,26.5
2026-11-24,GH2,11.0,27.8
2026-11-25,GH1,10.1,26.0
2026-11-25,GH2,9.5,28.5
2026-11-26,GH1,10.2,26.9
2026-11-26,GH2,9.2,26.9
2026-11-27,GH1,9.1,26.1
2026-11-27,GH2,10.9,29.0
2026-11-28,GH1,8.1,26.3
2026-11-28,GH2,10.9,28.4
2026-11-29,GH1,9.9,26.5
2026-11-29,GH2,8.9,27.4
2026-11-30,GH1,9.9,26.3
2026-11-30,GH2,9.5,27.8
2026-12-01,GH1,8.8,26.7
2026-12-01,GH2,11.3,27.0
2026-12-02,GH1,7.5,28.3
2026-12-02,GH2,11.1,29.5
2026-12-03,GH1,8.8,28.4
2026-12-03,GH2,11.3,27.2
2026-12-04,GH1,9.7,28.0
2026-12-04,GH2,10.5,28.1
2026-12-05,GH1,8.4,26.5
2026-12-05,GH2,9.2,26.7
2026-12-06,GH1,9.3,26.4
2026-12-06,GH2,10.9,26.6
2026-12-07,GH1,10.2,27.6
2026-12-07,GH2,11.3,29.2
2026-12-08,GH1,10.2,27.2
2026-12-08,GH2,8.5,28.7
2026-12-09,GH1,8.0,26.4
2026-12-09,GH2,10.5,28.1
2026-12-10,GH1,8.7,28.3
2026-12-10,GH2,10.3,27.5
