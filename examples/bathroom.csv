time,indoor_c,indoor_rh
2026-01-12 00:00+01:00,19.2,42.0
2026-01-12 00:10+01:00,19.2,42.1
2026-01-12 00:20+01:00,19.1,42.3
2026-01-12 00:30+01:00,19.1,42.4
2026-01-12 00:40+01:00,19.0,42.6
2026-01-12 00:50+01:00,19.0,42.7
2026-01-12 01:00+01:00,18.9,42.9
2026-01-12 01:10+01:00,18.9,43.0
2026-01-12 01:20+01:00,18.8,43.2
2026-01-12 01:30+01:00,18.8,43.3
2026-01-12 01:40+01:00,18.8,43.4
2026-01-12 01:50+01:00,18.7,43.6
2026-01-12 02:00+01:00,18.7,43.7
2026-01-12 02:10+01:00,18.7,43.8
2026-01-12 02:20+01:00,18.7,43.9
2026-01-12 02:30+01:00,18.6,44.0
2026-01-12 02:40+01:00,18.6,44.2
2026-01-12 02:50+01:00,18.6,44.3
2026-01-12 03:00+01:00,18.6,44.3
2026-01-12 03:10+01:00,18.6,44.4
2026-01-12 03:20+01:00,18.6,44.5
2026-01-12 03:30+01:00,18.6,44.6
2026-01-12 03:40+01:00,18.6,44.7
2026-01-12 03:50+01:00,18.6,44.7
2026-01-12 04:00+01:00,18.6,44.8
2026-01-12 04:10+01:00,18.6,44.8
2026-01-12 04:20+01:00,18.7,44.9
2026-01-12 04:30+01:00,18.7,44.9
2026-01-12 04:40+01:00,18.7,45.0
2026-01-12 04:50+01:00,18.7,45.0
2026-01-12 05:00+01:00,18.8,45.0
2026-01-12 05:10+01:00,18.8,45.0
2026-01-12 05:20+01:00,18.8,45.0
2026-01-12 05:30+01:00,18.9,45.0
2026-01-12 05:40+01:00,18.9,45.0
2026-01-12 05:50+01:00,19.0,45.0
2026-01-12 06:00+01:00,19.0,44.9
2026-01-12 06:10+01:00,19.1,44.9
2026-01-12 06:20+01:00,19.1,44.8
2026-01-12 06:30+01:00,19.2,44.8
2026-01-12 06:40+01:00,19.2,44.7
2026-01-12 06:50+01:00,19.3,44.7
2026-01-12 07:00+01:00,19.4,44.6
2026-01-12 07:10+01:00,20.9,82.5
2026-01-12 07:20+01:00,20.4,66.2
2026-01-12 07:30+01:00,20.1,56.8
2026-01-12 07:40+01:00,19.9,51.4
2026-01-12 07:50+01:00,19.9,48.3
2026-01-12 08:00+01:00,19.9,46.4
2026-01-12 08:10+01:00,19.9,45.3
2026-01-12 08:20+01:00,20.0,44.6
2026-01-12 08:30+01:00,20.0,44.1
2026-01-12 08:40+01:00,20.1,43.8
2026-01-12 08:50+01:00,20.2,43.6
2026-01-12 09:00+01:00,20.2,43.4
2026-01-12 09:10+01:00,20.3,43.2
2026-01-12 09:20+01:00,20.4,43.0
2026-01-12 09:30+01:00,20.5,42.9
2026-01-12 09:40+01:00,20.6,42.7
2026-01-12 09:50+01:00,20.6,42.6
2026-01-12 10:00+01:00,20.7,42.4
2026-01-12 10:10+01:00,20.8,42.3
2026-01-12 10:20+01:00,20.9,42.1
2026-01-12 10:30+01:00,20.9,42.0
2026-01-12 10:40+01:00,21.0,41.8
2026-01-12 10:50+01:00,21.1,41.7
2026-01-12 11:00+01:00,21.2,41.5
2026-01-12 11:10+01:00,21.2,41.4
2026-01-12 11:20+01:00,21.3,41.2
2026-01-12 11:30+01:00,21.4,41.1
2026-01-12 11:40+01:00,21.4,40.9
2026-01-12 11:50+01:00,21.5,40.8
2026-01-12 12:00+01:00,21.6,40.7
2026-01-12 12:10+01:00,21.6,40.5
2026-01-12 12:20+01:00,21.7,40.4
2026-01-12 12:30+01:00,21.7,40.3
2026-01-12 12:40+01:00,21.8,40.2
2026-01-12 12:50+01:00,21.8,40.0
2026-01-12 13:00+01:00,21.9,39.9
2026-01-12 13:10+01:00,21.9,39.8
2026-01-12 13:20+01:00,22.0,39.7
2026-01-12 13:30+01:00,22.0,39.6
2026-01-12 13:40+01:00,22.0,39.5
2026-01-12 13:50+01:00,22.1,39.5
2026-01-12 14:00+01:00,22.1,39.4
2026-01-12 14:10+01:00,22.1,39.3
2026-01-12 14:20+01:00,22.1,39.3
2026-01-12 14:30+01:00,22.2,39.2
2026-01-12 14:40+01:00,22.2,39.1
2026-01-12 14:50+01:00,22.2,39.1
2026-01-12 15:00+01:00,22.2,39.1
2026-01-12 15:10+01:00,22.2,39.0
2026-01-12 15:20+01:00,22.2,39.0
2026-01-12 15:30+01:00,22.2,39.0
2026-01-12 15:40+01:00,22.2,39.0
2026-01-12 15:50+01:00,22.2,39.0
2026-01-12 16:00+01:00,22.2,39.0
2026-01-12 16:10+01:00,22.2,39.0
2026-01-12 16:20+01:00,22.1,39.1
2026-01-12 16:30+01:00,22.1,39.1
2026-01-12 16:40+01:00,22.1,39.1
2026-01-12 16:50+01:00,22.1,39.2
2026-01-12 17:00+01:00,22.0,39.2
2026-01-12 17:10+01:00,22.0,39.3
2026-01-12 17:20+01:00,22.0,39.3
2026-01-12 17:30+01:00,21.9,39.4
2026-01-12 17:40+01:00,21.9,39.5
2026-01-12 17:50+01:00,21.8,39.6
2026-01-12 18:00+01:00,21.8,39.7
2026-01-12 18:10+01:00,21.7,39.8
2026-01-12 18:20+01:00,21.7,39.9
2026-01-12 18:30+01:00,21.6,40.0
2026-01-12 18:40+01:00,21.6,40.1
2026-01-12 18:50+01:00,21.5,40.2
2026-01-12 19:00+01:00,21.4,40.3
2026-01-12 19:10+01:00,21.4,40.5
2026-01-12 19:20+01:00,21.3,40.6
2026-01-12 19:30+01:00,21.2,40.7
2026-01-12 19:40+01:00,21.2,40.9
2026-01-12 19:50+01:00,21.1,41.0
2026-01-12 20:00+01:00,21.0,41.2
2026-01-12 20:10+01:00,20.9,41.3
2026-01-12 20:20+01:00,20.9,41.5
2026-01-12 20:30+01:00,20.8,41.6
2026-01-12 20:40+01:00,20.7,41.8
2026-01-12 20:50+01:00,20.6,41.9
2026-01-12 21:00+01:00,20.6,42.1
2026-01-12 21:10+01:00,20.5,42.2
2026-01-12 21:20+01:00,20.4,42.3
2026-01-12 21:30+01:00,20.3,42.5
2026-01-12 21:40+01:00,21.7,80.6
2026-01-12 21:50+01:00,21.0,64.6
2026-01-12 22:00+01:00,20.6,55.4
2026-01-12 22:10+01:00,20.3,50.3
2026-01-12 22:20+01:00,20.1,47.3
2026-01-12 22:30+01:00,20.0,45.7
2026-01-12 22:40+01:00,19.8,44.8
2026-01-12 22:50+01:00,19.7,44.4
2026-01-12 23:00+01:00,19.7,44.2
2026-01-12 23:10+01:00,19.6,44.1
2026-01-12 23:20+01:00,19.5,44.1
2026-01-12 23:30+01:00,19.4,44.2
2026-01-12 23:40+01:00,19.4,44.2
2026-01-12 23:50+01:00,19.3,44.3
