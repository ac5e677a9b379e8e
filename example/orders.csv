order,variety,ships,stems
Aalsmeer 114,Athena,2026-12-16,1200
Dubai 31,Athena,2026-12-18,900
Oslo 7,Red Naomi,2026-12-18,1500
