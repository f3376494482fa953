time,action,area,material,note
2026-05-04 09:00,apply,A1:D3,ammonium carbonate,sky
2026-05-04 09:15,remove,A1:D2,,
2026-05-04 09:35,remove,B3:D3,,
2026-05-04 09:40,rinse,A1:D3,,
2026-05-05 10:00,apply,D1:H2,ammonium carbonate,halo
2026-05-05 10:18,remove,D1:H2,,
2026-05-05 10:25,rinse,D1:G2,,
2026-05-06 14:00,coat,F2:G4,nanolime,flaking robe
