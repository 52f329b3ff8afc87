id,track,album,territory,format,from,to,percent
album,,Tides,,,,,15
fr,,,FR,,,,10
hit,Undertow,,,,,,20
spring,,Tides,,vinyl,2026-03-01,2026-05-31,18
summer,,Tides,,vinyl,2026-05-31,,17.5
