id,track,album,territory,format,date,amount
s1,Undertow,Tides,FR,stream,2026-05-01,10.00
s2,,Tides,US,vinyl,2026-05-30,30.00
s3,,Tides,GB,vinyl,2026-05-02,25.00
s4,,Tides,US,vinyl,2026-05-31,30.00
s5,Stray,,US,stream,2026-05-03,0.0032
