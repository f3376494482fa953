material,kind,max_contact,rinse_within,drying_time,max_applications
ammonium carbonate,compress,20m,30m,2d,1
deionised water,compress,2h,none,1d,2
deionised water,rinse,,,1d,
nanolime,coat,,,1d,3
