vehicle,trip,stop,on,off,empty
101,7 out 06:00,Depot,5 2,0 0,
205,12 out 06:01,Mill Lane,5 2,0 0,
101,7 out 06:00,Elm Park,10 5,0 0,
205,12 out 06:01,Orchard,16 4,1 0,
101,7 out 06:00,School,14 2,0 0,
102,7 out 06:04,Depot,8 0,0 0,
205,12 out 06:01,College,9 0,0 3,
101,7 out 06:00,Library,14 2,0 1,
102,7 out 06:04,Elm Park,12 2,0 0,
205,12 out 06:01,Market,3 2,2 2,
206,12 out 06:07,Mill Lane,4 0,0 0,
101,7 out 06:00,Market,11 3,1 4,
102,7 out 06:04,School,5 1,0 0,
205,12 out 06:01,Town Hall,0 2,2 8,
206,12 out 06:07,Orchard,11 2,0 0,
101,7 out 06:00,Station,10 0,5 7,
102,7 out 06:04,Library,9 2,0 2,
205,12 out 06:01,Arena,0 0,1 13,
206,12 out 06:07,College,10 0,1 1,
101,7 out 06:00,Hospital,4 1,4 15,
102,7 out 06:04,Market,6 2,1 3,
205,12 back 06:13,Arena,6 1,0 0,
206,12 out 06:07,Market,5 0,1 4,
101,7 out 06:00,Museum,2 1,9 17,
102,7 out 06:04,Station,3 4,2 3,
205,12 back 06:13,Town Hall,15 3,0 5,
206,12 out 06:07,Town Hall,1 0,2 14,
101,7 out 06:00,Bridge,0 1,2 21,
102,7 out 06:04,Hospital,4 0,5 11,
205,12 back 06:13,Market,6 1,1 9,
206,12 out 06:07,Arena,0 0,1 3,
101,7 out 06:00,Quay,0 0,1 5,yes
102,7 out 06:04,Museum,1 0,2 13,
205,12 back 06:13,College,8 0,3 4,
206,12 back 06:19,Arena,3 1,0 0,
102,7 out 06:04,Bridge,1 0,2 8,
205,12 back 06:13,Orchard,4 1,2 16,
206,12 back 06:19,Town Hall,11 0,1 3,
102,7 out 06:04,Quay,0 0,0 4,yes
205,12 back 06:13,Mill Lane,0 0,3 12,yes
206,12 back 06:19,Market,9 1,1 5,
206,12 back 06:19,College,6 1,2 4,
206,12 back 06:19,Orchard,1 1,5 10,
206,12 back 06:19,Mill Lane,0 0,4 7,yes
101,7 back 06:30,Quay,5 0,0 0,
101,7 back 06:30,Bridge,15 1,0 0,
101,7 back 06:30,Museum,12 3,0 0,
102,7 back 06:34,Quay,4 0,0 0,
205,12 out 06:35,Mill Lane,10 1,0 0,
101,7 back 06:30,Hospital,6 2,3 1,
102,7 back 06:34,Bridge,13 1,0 0,
205,12 out 06:35,Orchard,19 8,1 0,
101,7 back 06:30,Station,6 2,1 2,
102,7 back 06:34,Museum,12 3,0 0,
205,12 out 06:35,College,25 1,0 1,
101,7 back 06:30,Market,8 1,1 8,
102,7 back 06:34,Hospital,13 2,0 2,
205,12 out 06:35,Market,5 0,2 12,
206,12 out 06:41,Mill Lane,3 0,0 0,
101,7 back 06:30,Library,3 0,0 10,
102,7 back 06:34,Station,7 3,0 4,
205,12 out 06:35,Town Hall,2 1,3 27,
206,12 out 06:41,Orchard,8 1,0 0,
101,7 back 06:30,School,4 0,7 13,
102,7 back 06:34,Market,7 0,1 6,
205,12 out 06:35,Arena,0 0,2 9,
206,12 out 06:41,College,5 1,1 5,
101,7 back 06:30,Elm Park,1 0,2 16,
102,7 back 06:34,Library,5 5,4 10,
205,12 back 06:47,Arena,12 4,0 0,
206,12 out 06:41,Market,1 1,3 8,
101,7 back 06:30,Depot,0 0,0 5,yes
102,7 back 06:34,School,4 2,8 18,
205,12 back 06:47,Town Hall,26 3,2 5,
206,12 out 06:41,Town Hall,2 0,0 13,
102,7 back 06:34,Elm Park,2 0,1 13,
205,12 back 06:47,Market,16 3,1 13,
206,12 out 06:41,Arena,0 0,4 10,
102,7 back 06:34,Depot,0 0,5 6,yes
205,12 back 06:47,College,5 1,5 12,
206,12 back 06:53,Arena,3 3,0 0,
205,12 back 06:47,Orchard,2 0,5 31,
206,12 back 06:53,Town Hall,7 1,1 9,
205,12 back 06:47,Mill Lane,0 0,1 15,yes
206,12 back 06:53,Market,2 3,0 12,
206,12 back 06:53,College,1 1,1 13,
101,7 out 07:00,Depot,5 2,0 0,
206,12 back 06:53,Orchard,2 0,4 18,
101,7 out 07:00,Elm Park,8 1,0 0,
206,12 back 06:53,Mill Lane,0 0,3 8,yes
101,7 out 07:00,School,17 4,0 0,
102,7 out 07:04,Depot,4 1,0 0,
101,7 out 07:00,Library,14 3,0 2,
102,7 out 07:04,Elm Park,6 5,0 0,
101,7 out 07:00,Market,17 1,1 7,
102,7 out 07:04,School,15 3,0 0,
205,12 out 07:09,Mill Lane,7 2,0 0,
101,7 out 07:00,Station,11 2,2 7,
102,7 out 07:04,Library,15 3,0 2,
205,12 out 07:09,Orchard,10 1,1 0,
101,7 out 07:00,Hospital,6 4,4 16,
102,7 out 07:04,Market,11 1,1 2,
205,12 out 07:09,College,13 3,3 2,
101,7 out 07:00,Museum,2 1,6 27,
102,7 out 07:04,Station,6 1,3 5,
205,12 out 07:09,Market,7 1,2 2,
206,12 out 07:15,Mill Lane,6 1,0 0,
101,7 out 07:00,Bridge,0 4,6 19,
102,7 out 07:04,Hospital,9 2,3 13,
205,12 out 07:09,Town Hall,0 3,4 15,
206,12 out 07:15,Orchard,9 1,0 0,
101,7 out 07:00,Quay,0 0,0 6,yes
102,7 out 07:04,Museum,3 1,4 17,
205,12 out 07:09,Arena,0 0,2 7,
206,12 out 07:15,College,6 5,1 0,
102,7 out 07:04,Bridge,2 1,3 14,
205,12 back 07:21,Arena,6 3,0 0,
206,12 out 07:15,Market,4 3,1 6,
102,7 out 07:04,Quay,0 0,3 4,yes
205,12 back 07:21,Town Hall,11 2,2 3,
206,12 out 07:15,Town Hall,2 1,0 14,
205,12 back 07:21,Market,10 2,5 5,
206,12 out 07:15,Arena,0 0,2 7,
205,12 back 07:21,College,7 3,1 5,
206,12 back 07:27,Arena,2 3,0 0,
205,12 back 07:21,Orchard,3 1,6 22,
206,12 back 07:27,Town Hall,13 4,1 6,
101,7 back 07:30,Quay,2 0,0 0,
205,12 back 07:21,Mill Lane,0 0,2 5,yes
206,12 back 07:27,Market,7 2,4 2,
101,7 back 07:30,Bridge,5 5,0 0,
206,12 back 07:27,College,7 1,1 4,
101,7 back 07:30,Museum,16 1,0 1,
102,7 back 07:34,Quay,1 0,0 0,
206,12 back 07:27,Orchard,0 1,7 12,
101,7 back 07:30,Hospital,9 0,0 2,
102,7 back 07:34,Bridge,9 2,0 0,
206,12 back 07:27,Mill Lane,0 0,3 8,yes
101,7 back 07:30,Station,9 1,1 2,
102,7 back 07:34,Museum,10 5,0 0,
101,7 back 07:30,Market,5 0,2 8,
102,7 back 07:34,Hospital,8 1,0 1,
101,7 back 07:30,Library,4 1,1 8,
102,7 back 07:34,Station,5 2,2 2,
101,7 back 07:30,School,1 0,6 9,
102,7 back 07:34,Market,5 0,1 5,
101,7 back 07:30,Elm Park,1 0,2 10,
102,7 back 07:34,Library,4 0,5 8,
