when,who,points
2026-01-04,Aputi,3
2026-01-10,Aputi,1
2026-01-14,Tomás,2
2026-01-22,Ingrid,3
2026-01-27,Ingrid,1
2026-02-02,Maja,2
2026-02-05,Ingrid,2
2026-02-13,Ingrid,3
2026-02-21,Ingrid,1
2026-02-24,Ingrid,1
2026-03-01,Tomás,1
2026-03-05,Tomás,3
2026-03-08,Maja,2
2026-03-12,Aputi,3
2026-03-18,Maja,3
2026-03-25,Tomás,5
2026-04-01,Maja,1
2026-04-06,Tomás,1
2026-04-11,Tomás,1
2026-04-19,Tomás,1
2026-04-27,Tomás,2
2026-05-03,Tomás,1
2026-05-07,Maja,3
2026-05-14,Ingrid,3
2026-05-17,Aputi,2
2026-05-25,Aputi,1
2026-05-31,Tomás,1
2026-06-08,Maja,1
2026-06-14,Aputi,5
2026-06-17,Maja,1
2026-06-20,Maja,2
2026-06-26,Maja,3
2026-06-29,Maja,2
2026-07-07,Maja,5
2026-07-11,Maja,1
2026-07-17,Maja,5
2026-07-20,Ingrid,1
2026-07-27,Maja,1
2026-08-03,Maja,3
2026-08-08,Maja,3
2026-08-14,Maja,1
2026-08-20,Maja,2
2026-08-28,Aputi,1
2026-09-03,Aputi,2
2026-09-10,Aputi,2
2026-09-15,Aputi,5
2026-09-23,Aputi,5
2026-09-28,Aputi,2
2026-10-01,Aputi,2
2026-10-08,Tomás,2
2026-10-13,Maja,2
2026-10-20,Ingrid,1
2026-10-25,Aputi,1
2026-11-01,Aputi,2
2026-11-04,Aputi,5
2026-11-12,Aputi,2
2026-11-16,Ingrid,2
2026-11-24,Ingrid,2
2026-11-30,Aputi,1
2026-12-03,Aputi,1
2026-12-06,Ingrid,2
2026-12-11,Aputi,3
2026-12-17,Aputi,1
2026-12-25,Ingrid,5
