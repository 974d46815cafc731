time,outdoor_c,outdoor_rh
2026-01-11T23:00Z,-0.6,86
2026-01-11T23:30Z,-0.9,87
2026-01-12T00:00Z,-1.3,88
2026-01-12T00:30Z,-1.6,90
2026-01-12T01:00Z,-1.8,90
2026-01-12T01:30Z,-2.0,91
2026-01-12T02:00Z,-2.2,92
2026-01-12T02:30Z,-2.3,92
2026-01-12T03:00Z,-2.3,92
2026-01-12T03:30Z,-2.3,92
2026-01-12T04:00Z,-2.2,92
2026-01-12T04:30Z,-2.0,91
2026-01-12T05:00Z,-1.8,90
2026-01-12T05:30Z,-1.6,90
2026-01-12T06:00Z,-1.3,88
2026-01-12T06:30Z,-0.9,87
2026-01-12T07:00Z,-0.6,86
2026-01-12T07:30Z,-0.1,85
2026-01-12T08:00Z,0.3,83
2026-01-12T08:30Z,0.7,82
2026-01-12T09:00Z,1.2,80
2026-01-12T09:30Z,1.7,78
2026-01-12T10:00Z,-999,77
2026-01-12T10:30Z,2.5,75
2026-01-12T11:00Z,2.9,74
2026-01-12T11:30Z,3.3,73
2026-01-12T12:00Z,3.7,72
2026-01-12T12:30Z,4.0,70
2026-01-12T13:00Z,4.2,70
2026-01-12T13:30Z,4.4,69
2026-01-12T14:00Z,4.6,68
2026-01-12T14:30Z,4.7,68
2026-01-12T15:00Z,4.7,68
2026-01-12T15:30Z,4.7,68
2026-01-12T16:00Z,4.6,68
2026-01-12T16:30Z,4.4,69
2026-01-12T17:00Z,4.2,70
2026-01-12T17:30Z,4.0,70
2026-01-12T18:00Z,3.7,72
2026-01-12T18:30Z,3.3,73
2026-01-12T19:00Z,3.0,74
2026-01-12T19:30Z,2.5,75
2026-01-12T20:00Z,2.1,77
2026-01-12T20:30Z,1.7,78
2026-01-12T21:00Z,1.2,80
2026-01-12T21:30Z,0.7,82
2026-01-12T22:00Z,0.3,83
2026-01-12T22:30Z,-0.1,85
2026-01-12T23:00Z,-0.6,86
