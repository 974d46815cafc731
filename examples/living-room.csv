time,indoor_c,indoor_rh,outdoor_c,outdoor_rh
2026-01-12 00:00,19.8,35.6,-3.9,96.0
2026-01-12 01:00,19.5,36.5,-3.8,95.5
2026-01-12 02:00,19.1,35.0,-4.9,96.0
2026-01-12 03:00,18.8,36.6,-4.6,96.0
2026-01-12 04:00,18.8,34.3,-4.5,96.0
2026-01-12 05:00,18.5,37.7,-4.1,96.0
2026-01-12 06:00,18.7,37.4,-3.8,96.0
2026-01-12 07:00,18.7,55.7,-2.7,91.4
2026-01-12 08:00,19.5,45.6,-1.8,85.3
2026-01-12 09:00,20.1,32.6,-0.1,73.7
2026-01-12 10:00,20.1,33.0,0.3,72.9
2026-01-12 11:00,20.7,33.2,1.5,67.1
2026-01-12 12:00,21.5,32.7,2.3,65.6
2026-01-12 13:00,21.6,32.2,3.1,60.1
2026-01-12 14:00,21.9,31.9,3.2,59.2
2026-01-12 15:00,21.9,33.8,3.3,60.7
2026-01-12 16:00,22.2,32.0,3.5,58.7
2026-01-12 17:00,22.3,30.1,2.9,61.9
2026-01-12 18:00,22.4,41.1,2.6,62.2
2026-01-12 19:00,22.6,46.9,1.2,64.4
2026-01-12 20:00,22.4,40.9,0.8,69.2
2026-01-12 21:00,21.3,32.5,-1.3,78.2
2026-01-12 22:00,20.8,34.6,-2.1,85.4
2026-01-12 23:00,19.8,38.8,-3.0,90.6
2026-01-13 00:00,19.5,38.5,-3.8,93.7
2026-01-13 01:00,19.0,39.5,-4.3,96.0
2026-01-13 02:00,18.6,39.4,-4.9,96.0
2026-01-13 03:00,18.2,38.8,-5.0,96.0
2026-01-13 04:00,18.0,44.2,-5.1,96.0
2026-01-13 05:00,18.0,41.9,-4.7,96.0
2026-01-13 06:00,18.0,42.7,-4.2,93.9
2026-01-13 07:00,18.2,104.2,-3.6,86.5
2026-01-13 08:00,18.7,53.0,-2.9,84.6
2026-01-13 09:00,19.1,42.4,-2.0,77.2
2026-01-13 10:00,19.8,38.1,-0.8,69.6
2026-01-13 11:00,20.5,33.8,-0.1,63.3
2026-01-13 12:00,20.7,33.9,0.6,64.5
2026-01-13 13:00,21.5,29.8,0.7,62.2
2026-01-13 14:00,21.9,26.6,1.4,55.4
2026-01-13 15:00,21.8,26.5,1.1,60.3
2026-01-13 16:00,22.0,25.6,1.7,53.6
2026-01-13 17:00,21.9,25.8,0.5,57.7
2026-01-13 18:00,22.1,35.9,-0.2,60.9
2026-01-13 19:00,21.5,45.4,-1.3,61.2
2026-01-13 20:00,21.1,39.5,-2.4,69.1
2026-01-13 21:00,20.7,26.8,-3.4,70.5
2026-01-13 22:00,20.3,26.9,-4.6,78.7
2026-01-13 23:00,19.6,27.3,-5.4,81.3
2026-01-14 00:00,18.7,30.3,-6.7,91.2
2026-01-14 01:00,17.9,30.7,-7.3,91.2
2026-01-14 02:00,17.7,32.7,-8.0,94.9
2026-01-14 03:00,17.8,32.8,-8.2,96.0
2026-01-14 04:00,17.3,33.7,-8.2,95.1
2026-01-14 05:00,17.2,36.1,-7.8,93.3
2026-01-14 06:00,17.5,36.4,-7.2,85.8
2026-01-14 07:00,17.1,57.7,-6.7,82.8
2026-01-14 08:00,17.6,48.4,-6.0,83.0
2026-01-14 09:00,17.6,37.3,-4.6,73.6
2026-01-14 10:00,18.2,35.4,-4.2,67.3
2026-01-14 11:00,18.2,33.7,-3.1,61.0
2026-01-14 12:00,18.7,34.1,-2.8,59.6
2026-01-14 13:00,19.2,33.1,-1.7,57.8
2026-01-14 14:00,19.5,33.2,-1.0,51.0
2026-01-14 15:00,19.8,30.8,-1.6,56.6
2026-01-14 16:00,19.6,31.5,-1.7,56.5
2026-01-14 17:00,20.0,28.0,-2.1,54.9
2026-01-14 18:00,20.1,37.9,-2.7,56.0
2026-01-14 19:00,20.1,49.2,-3.4,58.5
2026-01-14 20:00,20.1,40.1,-4.7,64.7
2026-01-14 21:00,19.6,27.8,-6.1,75.9
2026-01-14 22:00,19.3,30.3,-6.7,77.8
2026-01-14 23:00,18.9,30.6,-7.0,76.3
2026-01-15 00:00,18.5,28.9,-8.2,84.8
2026-01-15 01:00,17.7,29.5,-9.6,92.2
2026-01-15 02:00,17.4,27.3,-9.0,94.4
2026-01-15 03:00,16.9,26.1,-9.8,94.1
2026-01-15 04:00,16.5,32.6,-9.6,96.0
2026-01-15 05:00,16.9,31.3,-8.9,94.0
2026-01-15 06:00,16.8,34.1,-7.5,82.8
2026-01-15 07:00,16.8,54.9,-7.2,79.4
2026-01-15 08:00,17.2,47.3,-6.1,78.2
2026-01-15 09:00,17.6,32.6,-5.6,77.7
2026-01-15 10:00,18.0,31.1,-3.3,64.3
2026-01-15 11:00,19.2,28.5,-3.2,61.3
2026-01-15 12:00,19.9,29.4,-1.9,61.3
2026-01-15 13:00,20.6,26.3,-1.2,55.9
2026-01-15 14:00,20.8,30.0,-0.6,55.4
2026-01-15 15:00,20.9,27.5,-0.4,52.6
2026-01-15 16:00,21.0,27.6,-0.6,54.5
2026-01-15 17:00,21.1,28.6,-0.1,54.7
2026-01-15 18:00,20.9,41.7,-1.6,57.3
2026-01-15 19:00,20.4,50.5,-1.8,59.7
2026-01-15 20:00,19.9,42.7,-3.1,66.1
2026-01-15 21:00,19.5,30.1,-3.8,71.0
2026-01-15 22:00,19.4,31.2,-4.7,78.1
2026-01-15 23:00,18.7,34.2,-5.5,83.9
2026-01-16 00:00,18.2,36.8,-5.8,89.2
2026-01-16 01:00,18.5,36.1,-6.8,96.0
2026-01-16 02:00,18.4,33.3,-7.1,96.0
2026-01-16 03:00,17.7,35.5,-7.0,96.0
2026-01-16 04:00,17.9,35.4,-6.3,93.9
2026-01-16 05:00,17.5,38.7,-6.2,94.3
2026-01-16 06:00,17.9,39.2,-5.4,91.5
2026-01-16 07:00,17.8,55.4,-4.7,88.7
2026-01-16 08:00,18.1,46.5,-3.3,78.7
2026-01-16 09:00,18.4,37.9,-2.6,76.6
2026-01-16 10:00,19.3,32.8,-0.7,66.6
2026-01-16 11:00,19.6,30.8,-0.4,66.7
2026-01-16 12:00,20.5,30.3,1.2,62.0
2026-01-16 13:00,20.7,30.1,1.4,60.2
2026-01-16 14:00,21.2,29.5,2.2,55.1
2026-01-16 15:00,21.5,29.2,2.9,55.4
2026-01-16 16:00,21.8,28.8,2.5,56.2
2026-01-16 17:00,21.9,29.1,2.0,60.1
2026-01-16 18:00,21.8,40.7,1.1,67.4
2026-01-16 19:00,21.7,48.6,0.7,69.0
2026-01-16 20:00,21.4,42.0,-0.8,78.1
2026-01-16 21:00,21.0,28.1,-1.2,81.0
2026-01-16 22:00,20.7,27.3,-2.2,85.5
2026-01-16 23:00,20.7,28.6,-2.7,88.2
2026-04-13 00:00,20.6,36.7,5.2,77.3
2026-04-13 01:00,19.9,42.3,4.7,85.7
2026-04-13 02:00,19.7,43.6,4.0,91.8
2026-04-13 03:00,19.6,44.7,4.6,85.4
2026-04-13 04:00,19.3,45.9,4.1,89.6
2026-04-13 05:00,18.9,41.7,4.3,82.3
2026-04-13 06:00,18.8,43.3,5.3,75.8
2026-04-13 07:00,19.0,63.9,6.7,72.3
2026-04-13 08:00,19.3,54.4,7.0,63.1
2026-04-13 09:00,20.2,44.2,8.8,61.8
2026-04-13 10:00,21.1,40.7,9.9,55.6
2026-04-13 11:00,21.7,40.0,10.6,56.1
2026-04-13 12:00,22.0,36.2,12.2,46.5
2026-04-13 13:00,22.6,37.1,13.3,42.8
2026-04-13 14:00,23.0,34.9,13.7,41.0
2026-04-13 15:00,23.0,33.2,13.7,43.0
2026-04-13 16:00,23.4,32.8,13.0,43.9
2026-04-13 17:00,23.2,33.7,13.1,42.0
2026-04-13 18:00,23.3,44.2,12.1,48.3
2026-04-13 19:00,22.9,52.6,10.9,50.3
2026-04-13 20:00,22.3,48.4,10.1,54.1
2026-04-13 21:00,21.5,41.2,8.7,60.7
2026-04-13 22:00,21.3,41.1,7.4,61.5
2026-04-13 23:00,20.7,44.4,6.1,76.2
2026-04-14 00:00,20.2,45.0,5.1,80.8
2026-04-14 01:00,19.6,46.7,4.7,82.4
2026-04-14 02:00,19.3,44.4,4.1,86.9
2026-04-14 03:00,19.0,46.2,4.4,83.4
2026-04-14 04:00,19.1,46.8,4.5,88.3
2026-04-14 05:00,18.8,45.1,4.9,83.1
2026-04-14 06:00,18.5,47.4,5.9,79.6
2026-04-14 07:00,19.0,64.6,6.7,76.3
2026-04-14 08:00,19.4,56.8,8.0,72.4
2026-04-14 09:00,19.3,44.1,9.9,61.9
2026-04-14 10:00,19.9,44.4,10.8,59.0
2026-04-14 11:00,20.8,41.7,12.3,54.8
2026-04-14 12:00,21.8,38.3,13.8,50.2
2026-04-14 13:00,22.4,36.5,15.0,47.7
2026-04-14 14:00,23.0,34.7,15.6,45.0
2026-04-14 15:00,23.2,34.9,15.4,47.4
2026-04-14 16:00,23.0,36.9,15.5,48.7
2026-04-14 17:00,23.2,37.7,15.6,46.9
2026-04-14 18:00,23.2,48.8,14.7,51.1
2026-04-14 19:00,23.5,55.5,13.7,55.7
2026-04-14 20:00,23.4,48.9,12.6,59.5
2026-04-14 21:00,23.4,36.0,11.3,65.3
2026-04-14 22:00,23.3,36.1,10.1,72.7
2026-04-14 23:00,22.8,38.1,8.7,80.7
2026-04-15 00:00,22.4,40.0,7.9,84.0
2026-04-15 01:00,21.4,43.7,7.4,89.8
2026-04-15 02:00,20.8,47.4,-999,93.2
2026-04-15 03:00,20.3,49.8,6.9,96.0
2026-04-15 04:00,20.4,51.7,7.9,92.0
2026-04-15 05:00,20.5,52.1,7.6,92.4
2026-04-15 06:00,20.4,52.5,8.8,84.1
2026-04-15 07:00,20.4,68.2,9.8,80.8
2026-04-15 08:00,20.4,62.3,10.9,76.0
2026-04-15 09:00,20.8,50.6,13.1,66.2
2026-04-15 10:00,21.4,46.4,13.8,64.7
2026-04-15 11:00,22.0,46.7,15.3,60.0
2026-04-15 12:00,22.7,46.3,16.4,56.3
2026-04-15 13:00,23.2,42.6,17.7,49.8
2026-04-15 14:00,23.5,45.0,18.0,51.0
2026-04-15 15:00,24.1,43.2,18.7,48.5
2026-04-15 16:00,24.7,41.2,17.8,51.3
2026-04-15 17:00,24.8,44.0,17.4,53.6
2026-04-15 18:00,24.4,54.0,16.8,55.9
2026-04-15 19:00,24.3,61.4,15.9,59.0
2026-04-15 20:00,24.2,53.5,14.7,62.4
2026-04-15 21:00,24.0,44.8,13.2,72.5
2026-04-15 22:00,23.6,43.9,12.2,73.6
2026-04-15 23:00,22.4,48.7,10.5,85.5
2026-04-16 00:00,21.8,50.6,9.8,89.5
2026-04-16 01:00,21.5,51.6,9.4,92.6
2026-04-16 02:00,21.0,49.7,8.9,93.5
2026-04-16 03:00,20.4,48.1,8.0,96.0
2026-04-16 04:00,20.7,49.9,9.3,88.4
2026-04-16 05:00,20.8,49.8,8.7,96.0
2026-04-16 06:00,21.0,46.9,9.4,87.8
2026-04-16 07:00,21.0,65.1,11.5,79.4
2026-04-16 08:00,21.0,58.3,12.1,76.5
2026-04-16 09:00,21.0,49.9,13.1,71.4
2026-04-16 10:00,21.2,51.1,15.0,63.8
2026-04-16 11:00,22.2,46.0,15.7,57.5
2026-04-16 12:00,22.8,44.6,16.8,55.3
2026-04-16 13:00,23.3,44.1,17.0,53.1
2026-04-16 14:00,24.2,39.8,18.0,47.4
2026-04-16 15:00,24.9,39.5,17.7,51.7
2026-04-16 16:00,25.0,36.1,18.0,48.3
2026-04-16 17:00,24.8,36.3,16.9,52.0
2026-04-16 18:00,24.6,45.7,16.9,52.4
2026-04-16 19:00,24.4,54.1,15.5,56.9
2026-04-16 20:00,24.0,46.8,13.9,59.6
2026-04-16 21:00,23.3,38.9,12.4,68.0
2026-04-16 22:00,22.4,41.6,10.7,74.0
2026-04-16 23:00,21.9,42.6,9.4,80.2
2026-04-17 00:00,21.5,43.5,8.4,84.2
2026-04-17 01:00,21.2,45.6,7.2,94.0
2026-04-17 02:00,20.3,45.8,7.1,90.8
2026-04-17 03:00,19.9,47.2,6.5,95.1
2026-04-17 04:00,19.8,44.4,6.4,89.3
2026-04-17 05:00,19.5,48.5,6.9,91.8
2026-04-17 06:00,19.5,46.8,7.9,80.6
2026-04-17 07:00,20.1,58.7,8.4,75.2
2026-04-17 08:00,20.3,50.6,9.9,67.0
2026-04-17 09:00,20.8,42.4,10.9,66.6
2026-04-17 10:00,21.4,38.3,12.1,58.3
2026-04-17 11:00,21.7,37.6,12.8,54.9
2026-04-17 12:00,22.5,35.9,13.3,52.3
2026-04-17 13:00,22.8,38.1,14.6,47.7
2026-04-17 14:00,23.3,34.0,15.4,45.1
2026-04-17 15:00,23.3,34.3,14.7,45.4
2026-04-17 16:00,23.7,36.1,14.6,46.6
2026-04-17 17:00,23.7,36.1,14.0,48.2
2026-04-17 18:00,23.3,44.3,13.4,47.1
2026-04-17 19:00,23.3,55.3,11.8,53.3
2026-04-17 20:00,22.9,49.1,10.4,60.0
2026-04-17 21:00,22.6,38.0,9.5,60.3
2026-04-17 22:00,21.9,38.0,8.7,63.5
2026-04-17 23:00,21.5,40.6,6.6,73.8
2026-07-13 00:00,26.6,63.3,21.5,80.8
2026-07-13 01:00,26.1,66.3,20.8,86.3
2026-07-13 02:00,25.8,68.3,20.2,92.0
2026-07-13 03:00,25.2,65.7,20.5,85.4
2026-07-13 04:00,25.0,67.4,20.4,85.9
2026-07-13 05:00,25.4,66.7,21.0,85.7
2026-07-13 06:00,25.5,67.9,22.1,82.1
2026-07-13 07:00,25.3,79.8,23.9,74.3
2026-07-13 08:00,25.8,74.6,25.3,68.2
2026-07-13 09:00,26.1,66.3,27.0,62.3
2026-07-13 10:00,26.6,64.3,28.4,57.8
2026-07-13 11:00,27.3,60.7,29.9,51.8
2026-07-13 12:00,28.0,58.1,31.2,48.1
2026-07-13 13:00,28.4,55.8,32.2,44.1
2026-07-13 14:00,29.0,55.0,32.7,43.6
2026-07-13 15:00,29.3,56.8,32.7,45.4
2026-07-13 16:00,29.4,56.1,31.9,47.1
2026-07-13 17:00,29.6,53.3,32.5,44.7
2026-07-13 18:00,29.3,63.5,31.6,48.3
2026-07-13 19:00,29.3,69.0,29.5,53.4
2026-07-13 20:00,29.3,64.2,28.5,56.1
2026-07-13 21:00,28.7,55.2,26.9,58.5
2026-07-13 22:00,28.3,59.0,24.5,71.3
2026-07-13 23:00,27.7,61.7,24.0,74.1
2026-07-14 00:00,27.1,60.4,21.9,81.4
2026-07-14 01:00,26.7,60.6,21.4,84.0
2026-07-14 02:00,26.0,62.2,21.0,85.9
2026-07-14 03:00,25.7,65.2,20.6,90.1
2026-07-14 04:00,25.7,65.4,20.5,88.8
2026-07-14 05:00,25.7,67.1,21.7,83.3
2026-07-14 06:00,25.5,69.1,22.3,79.0
2026-07-14 07:00,25.6,78.0,22.7,76.8
2026-07-14 08:00,26.1,71.9,24.4,67.7
2026-07-14 09:00,26.3,63.2,25.9,60.6
2026-07-14 10:00,26.4,61.5,27.8,53.0
2026-07-14 11:00,85.0,59.3,28.6,49.2
2026-07-14 12:00,27.3,59.1,30.0,46.2
2026-07-14 13:00,27.7,60.0,30.4,46.9
2026-07-14 14:00,28.2,55.6,31.0,42.8
2026-07-14 15:00,29.2,52.7,31.1,43.4
2026-07-14 16:00,29.2,50.1,30.8,42.7
2026-07-14 17:00,29.6,46.2,30.5,41.9
2026-07-14 18:00,29.5,53.3,29.5,45.4
2026-07-14 19:00,29.4,60.8,28.0,49.8
2026-07-14 20:00,28.7,57.2,26.1,55.0
2026-07-14 21:00,28.2,49.6,24.3,59.5
2026-07-14 22:00,27.6,52.3,22.8,65.7
2026-07-14 23:00,26.6,54.1,21.1,71.2
2026-07-15 00:00,25.7,56.7,20.3,75.1
2026-07-15 01:00,24.7,60.6,19.2,79.4
2026-07-15 02:00,24.2,60.3,18.4,77.8
2026-07-15 03:00,23.3,67.6,18.0,88.3
2026-07-15 04:00,22.9,64.8,18.0,80.8
2026-07-15 05:00,23.2,66.3,18.4,80.8
2026-07-15 06:00,23.6,61.4,19.6,69.1
2026-07-15 07:00,24.3,70.2,20.4,66.1
2026-07-15 08:00,24.4,65.3,21.3,63.5
2026-07-15 09:00,24.9,54.3,23.2,55.3
2026-07-15 10:00,25.4,50.3,24.7,49.9
2026-07-15 11:00,26.5,49.4,26.3,45.3
2026-07-15 12:00,27.1,45.1,27.0,41.3
2026-07-15 13:00,27.4,45.9,28.3,40.7
2026-07-15 14:00,27.1,42.9,27.8,37.7
2026-07-15 15:00,27.5,43.0,29.5,35.5
2026-07-15 16:00,27.6,40.3,28.4,36.4
2026-07-15 17:00,27.7,40.3,27.9,38.6
2026-07-15 18:00,28.0,45.6,26.6,40.4
2026-07-15 19:00,27.6,54.2,24.7,44.3
2026-07-15 20:00,26.9,51.2,23.3,48.7
2026-07-15 21:00,26.3,45.9,22.0,55.8
2026-07-15 22:00,25.6,50.3,20.4,63.0
2026-07-15 23:00,25.2,50.6,18.7,67.2
2026-07-16 00:00,24.7,51.2,17.8,70.8
2026-07-16 01:00,24.1,52.5,17.2,72.3
2026-07-16 02:00,23.4,52.0,16.5,74.0
2026-07-16 03:00,23.4,53.8,16.0,76.7
2026-07-16 04:00,23.1,52.7,16.3,72.5
2026-07-16 05:00,23.0,56.8,16.8,73.4
2026-07-16 06:00,23.3,50.6,18.0,62.2
2026-07-16 07:00,23.6,65.8,18.8,64.7
2026-07-16 08:00,23.9,63.1,20.0,61.6
2026-07-16 09:00,24.7,49.5,21.7,50.9
2026-07-16 10:00,24.8,52.1,23.6,49.0
2026-07-16 11:00,25.5,49.3,24.7,45.0
2026-07-16 12:00,26.4,49.0,25.7,44.1
2026-07-16 13:00,26.5,49.5,27.5,40.9
2026-07-16 14:00,27.3,43.9,27.9,36.8
2026-07-16 15:00,27.4,45.7,28.2,39.0
2026-07-16 16:00,27.5,43.9,28.2,36.8
2026-07-16 17:00,27.8,42.5,27.9,38.9
2026-07-16 18:00,27.7,51.6,27.1,42.5
2026-07-16 19:00,27.7,55.5,25.9,42.2
2026-07-16 20:00,27.8,53.3,24.5,51.2
2026-07-16 21:00,27.2,44.3,23.0,52.9
2026-07-16 22:00,26.9,45.4,21.4,61.2
2026-07-16 23:00,26.4,48.6,20.6,66.9
2026-07-17 00:00,25.8,51.6,18.7,75.6
2026-07-17 01:00,25.3,54.0,18.4,76.3
2026-07-17 02:00,24.7,52.8,17.2,79.8
2026-07-17 03:00,24.6,55.2,17.4,80.8
2026-07-17 04:00,24.5,56.6,18.4,77.5
2026-07-17 05:00,24.1,57.6,18.4,80.1
2026-07-17 06:00,23.8,58.3,19.9,70.8
2026-07-17 07:00,24.3,69.6,21.2,67.8
2026-07-17 08:00,24.9,64.1,22.6,64.4
2026-07-17 09:00,25.3,56.7,24.2,60.2
2026-07-17 10:00,25.9,55.6,26.3,52.9
2026-07-17 11:00,26.7,53.6,27.6,49.7
2026-07-17 12:00,27.0,53.9,29.2,47.1
2026-07-17 13:00,27.8,51.7,30.6,43.4
2026-07-17 14:00,28.7,50.3,30.9,42.9
2026-07-17 15:00,29.5,50.4,30.7,44.7
2026-07-17 16:00,29.5,48.5,30.7,43.8
2026-07-17 17:00,29.0,49.9,30.7,44.7
2026-07-17 18:00,29.4,54.6,29.6,46.6
2026-07-17 19:00,29.3,61.6,28.7,49.4
2026-07-17 20:00,28.7,59.9,27.4,55.3
2026-07-17 21:00,28.6,54.4,25.9,62.0
2026-07-17 22:00,27.6,57.3,24.6,67.2
2026-07-17 23:00,27.1,57.8,22.7,75.1
2026-10-12 00:00,18.9,61.6,8.4,96.0
2026-10-12 01:00,18.7,62.7,7.8,96.0
2026-10-12 02:00,18.3,62.3,7.3,96.0
2026-10-12 03:00,17.9,59.9,7.3,96.0
2026-10-12 04:00,17.4,65.9,7.4,96.0
2026-10-12 05:00,17.2,68.1,7.8,92.2
2026-10-12 06:00,16.7,70.0,7.9,87.4
2026-10-12 07:00,17.2,82.5,8.3,85.7
2026-10-12 08:00,17.2,76.7,9.8,78.2
2026-10-12 09:00,17.9,61.7,9.5,81.5
2026-10-12 10:00,17.8,62.6,10.3,73.1
2026-10-12 11:00,18.3,62.4,11.0,73.6
2026-10-12 12:00,19.1,59.3,11.5,71.7
2026-10-12 13:00,19.7,53.9,12.1,64.7
2026-10-12 14:00,19.6,58.3,12.6,67.2
2026-10-12 15:00,20.3,50.1,12.1,65.6
2026-10-12 16:00,20.9,48.4,12.7,61.8
2026-10-12 17:00,21.1,51.9,12.5,66.1
2026-10-12 18:00,20.8,64.3,11.4,66.9
2026-10-12 19:00,20.3,77.5,11.4,69.0
2026-10-12 20:00,20.2,69.3,10.5,73.6
2026-10-12 21:00,19.5,62.8,9.8,79.2
2026-10-12 22:00,19.3,61.6,8.7,84.7
2026-10-12 23:00,19.2,60.9,7.9,87.3
2026-10-13 00:00,18.5,62.1,7.4,89.2
2026-10-13 01:00,18.2,65.0,6.8,90.5
2026-10-13 02:00,17.7,69.2,6.4,96.0
2026-10-13 03:00,17.8,66.8,6.3,96.0
2026-10-13 04:00,17.4,70.2,7.4,93.9
2026-10-13 05:00,16.9,71.0,6.9,96.0
2026-10-13 06:00,17.1,68.9,7.8,91.5
2026-10-13 07:00,17.1,85.7,8.4,86.9
2026-10-13 08:00,17.4,78.6,9.6,81.2
2026-10-13 09:00,17.9,65.7,9.5,87.2
2026-10-13 10:00,18.7,58.8,10.7,75.2
2026-10-13 11:00,19.0,60.1,11.9,70.4
2026-10-13 12:00,19.5,58.9,12.4,72.6
2026-10-13 13:00,20.0,55.0,12.9,70.4
2026-10-13 14:00,20.4,55.9,13.7,70.3
2026-10-13 15:00,20.2,57.0,14.5,65.8
2026-10-13 16:00,20.4,59.0,14.1,68.2
2026-10-13 17:00,19.9,61.7,13.7,
2026-10-13 18:00,20.5,68.8,12.9,75.3
2026-10-13 19:00,20.6,79.0,12.4,79.1
2026-10-13 20:00,20.4,73.6,12.1,82.0
2026-10-13 21:00,19.8,63.9,11.6,84.2
2026-10-13 22:00,19.2,69.3,11.1,88.5
2026-10-13 23:00,19.2,72.3,10.1,96.0
2026-10-14 00:00,19.1,70.0,9.7,96.0
2026-10-14 01:00,19.0,69.0,9.2,96.0
2026-10-14 02:00,18.7,66.5,8.8,96.0
2026-10-14 03:00,18.6,69.2,9.3,96.0
2026-10-14 04:00,18.8,67.9,9.8,96.0
2026-10-14 05:00,19.1,65.3,10.0,96.0
2026-10-14 06:00,19.0,67.5,10.5,96.0
2026-10-14 07:00,18.7,89.8,11.5,95.8
2026-10-14 08:00,19.1,81.8,12.2,91.5
2026-10-14 09:00,19.1,73.0,13.4,87.9
2026-10-14 10:00,19.4,72.2,14.3,84.6
2026-10-14 11:00,19.9,72.8,14.8,83.6
2026-10-14 12:00,20.1,71.9,15.7,78.4
2026-10-14 13:00,20.3,71.8,16.3,77.8
2026-10-14 14:00,20.6,69.1,16.9,72.8
2026-10-14 15:00,21.1,71.0,16.6,77.8
2026-10-14 16:00,21.4,68.9,17.0,75.5
2026-10-14 17:00,21.3,68.6,16.3,77.6
2026-10-14 18:00,21.0,80.5,16.5,76.4
2026-10-14 19:00,21.0,91.5,15.2,84.5
2026-10-14 20:00,20.8,83.3,15.3,83.1
2026-10-14 21:00,20.5,69.3,14.3,89.8
2026-10-14 22:00,20.5,69.4,13.4,95.8
2026-10-14 23:00,20.6,66.9,12.2,96.1
2026-10-15 00:00,20.4,66.3,11.9,96.1
2026-10-15 01:00,19.6,70.6,12.1,96.1
2026-10-15 02:00,19.1,72.8,11.7,96.1
2026-10-15 03:00,19.0,75.1,11.6,96.1
2026-10-15 04:00,19.2,74.8,11.8,96.1
2026-10-15 05:00,19.0,77.1,12.1,96.1
2026-10-15 06:00,19.1,75.6,12.4,96.1
2026-10-15 07:00,19.4,93.1,13.0,96.1
2026-10-15 08:00,19.9,89.1,13.7,96.1
2026-10-15 09:00,20.1,76.7,14.5,90.8
2026-10-15 10:00,20.6,74.4,15.1,88.5
2026-10-15 11:00,20.9,70.6,15.7,83.7
2026-10-15 12:00,21.3,72.3,16.5,82.4
2026-10-15 13:00,21.7,67.7,16.9,79.0
2026-10-15 14:00,22.2,64.7,17.1,75.9
2026-10-15 15:00,22.3,64.5,17.3,76.5
2026-10-15 16:00,22.3,65.4,16.9,77.9
2026-10-15 17:00,22.2,64.8,16.9,74.4
2026-10-15 18:00,21.8,79.2,16.4,79.0
2026-10-15 19:00,21.4,90.0,15.7,79.9
2026-10-15 20:00,20.9,84.9,14.7,84.4
2026-10-15 21:00,20.5,72.9,13.9,89.9
2026-10-15 22:00,20.4,73.9,13.0,96.1
2026-10-15 23:00,20.0,70.9,12.1,96.1
2026-10-16 00:00,19.8,71.4,11.2,96.1
2026-10-16 01:00,19.1,77.2,11.4,96.1
2026-10-16 02:00,19.1,74.2,10.3,96.0
2026-10-16 03:00,18.8,74.7,9.8,96.0
2026-10-16 04:00,18.7,73.1,9.7,96.0
2026-10-16 05:00,18.7,76.8,10.4,96.0
2026-10-16 06:00,18.4,79.0,10.8,96.0
2026-10-16 07:00,18.4,93.1,10.8,96.0
2026-10-16 08:00,18.7,91.7,11.4,93.8
2026-10-16 09:00,18.9,79.7,12.0,92.1
2026-10-16 10:00,19.3,76.4,12.6,89.1
2026-10-16 11:00,19.6,71.3,13.9,80.3
2026-10-16 12:00,19.7,69.6,14.1,76.5
2026-10-16 13:00,20.2,66.8,14.7,74.9
2026-10-16 14:00,20.4,64.3,14.6,71.6
2026-10-16 15:00,20.9,63.5,14.6,75.3
2026-10-16 16:00,21.0,59.8,14.4,70.4
2026-10-16 17:00,20.9,59.3,13.6,69.8
2026-10-16 18:00,20.9,70.8,13.3,74.3
2026-10-16 19:00,20.6,80.3,12.6,76.3
2026-10-16 20:00,20.1,74.9,12.2,78.6
2026-10-16 21:00,20.2,59.8,11.0,82.8
2026-10-16 22:00,19.5,61.3,9.5,92.3
2026-10-16 23:00,19.0,61.0,8.8,90.3
